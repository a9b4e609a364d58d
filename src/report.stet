// Puts a run into words. The nodes can't know whether a removal was deserved, but the report can,
// so it says what was really so of each node that was removed.
import ./cluster { Ending, Entry }
import ./faults { Condition, Timeline }
import ./health { full_health }
import ./rumor { Counter, NodeId }
import ./stretch { Stretch, health_factor, restore_factor }
import ./suspicion { Suspicion, Testimony }

// Removals, by the condition that the removed node was in.
data Tally { crashed: Int = 0, impaired: Int = 0, running: Int = 0 }

pub type Report { names: List<Text>, is_tracing: Bool, tally: Tally = Tally {} }

pub fn Report.new(take names: List<Text>, is_tracing: Bool) -> Report {
  Report { names, is_tracing }
}

// Returns the lines to print for an entry, which may be none.
pub fn Report.record(edit self, entry: Entry, timeline: Timeline) -> Text {
  lead = "{clock(entry.at)} {@name(entry.node)}"
  match entry.event {
    :removed(subject, rank, suspicion) => {
      // The remover may not know of this life, but it's the one that failed to refute.
      condition = timeline.condition_in(subject, timeline.life_at(subject, suspicion.since()))
      @tally.count(condition)
      "{lead} removes {@name(subject)} ({describe(condition)})\n"
        + @evidence(entry.node, subject, rank.counter, suspicion)
    }
    :restored(subject, counter) => "{lead} restores {@name(subject)} at counter {counter}\n"
    :welcomed(subject, life, was_gone) => {
      if was_gone or @is_tracing { "{lead} welcomes {@name(subject)} in life {life}\n" } else { "" }
    }
    :dropped(subject, _) => "{lead} drops {@name(subject)}, which said goodbye\n"
    _ if not @is_tracing => ""
    :health_changed(before, after) => "{lead} goes from health {before} to {after}\n"
    :suspected(subject, rank, suspicion) => {
      accusers = suspicion.evidence.map(testimony => @name(testimony.accuser.id)).join(" ")
      "{lead} suspects {@name(subject)} at counter {rank.counter}"
        + " until {clock(suspicion.deadline())}, accused by {accusers}\n"
    }
    :refuted(counter) => "{lead} refutes with counter {counter}\n"
    :cleared(subject, counter) => "{lead} clears {@name(subject)} at counter {counter}\n"
  }
}

fn Tally.count(edit self, condition: Condition) {
  match condition {
    :crashed(_) | :left(_) => @crashed += 1
    :stalled(_) | :slow => @impaired += 1
    :running => @running += 1
  }
}

fn Report.evidence(
  self,
  remover: NodeId,
  subject: NodeId,
  counter: Counter,
  suspicion: Suspicion,
) -> Text {
  accusers = suspicion.evidence.size.with_noun("accuser", "accusers")
  var text = "  counter {counter} unrefuted since {clock(suspicion.since())}"
  text += ", with {suspicion.wait()} allowed for {accusers}\n"

  Stretch { health, restores } = suspicion.stretch
  if health_factor(health) > 1 {
    text += "  stretched {health_factor(health)}x"
    text += ", as {@name(remover)} itself had health {health}/{full_health}\n"
  }

  if restore_factor(restores) > 1 {
    text += "  stretched {restore_factor(restores)}x"
    text += ", as {@name(remover)} had lately restored {@name(subject)}\n"
  }

  if suspicion.extension > 0s {
    text += "  extended by {clock(suspicion.extension)}, as {@name(remover)} itself was stalled\n"
  }

  for testimony in suspicion.evidence { text += "  {@accusation(remover, testimony)}\n" }
  text
}

fn Report.accusation(self, hearer: NodeId, testimony: Testimony) -> Text {
  Testimony { accuser, source, heard_at } = testimony
  how = if source == hearer { "its own probe failed" } else { "heard from {@name(source)}" }
  "accused by {@name(accuser.id)} (health {accuser.health}/{full_health}): {how} at {clock(heard_at)}"
}

pub fn Report.summary(self, length: Duration, endings: [Ending]) -> Text {
  Tally { crashed, impaired, running } = @tally
  removals = (crashed + impaired + running).with_noun("removal", "removals")
  var text = "{clock(length)} end, after {removals}"
  text += ": {crashed.with_commas()} of crashed nodes"
  text += ", {impaired.with_commas()} of stalled or slow ones"
  text += ", {running.with_commas()} of running ones\n"
  for ending in endings { text += "  {@final_state(ending)}\n" }
  text
}

fn Report.final_state(self, ending: Ending) -> Text {
  roster = ending.node.roster
  var text = "{@name(roster.me)}: {describe(ending.condition)}"
  if ending.condition is :crashed(_) | :left(_) { return text }

  var suspected = List<NodeId>(), removed = List<NodeId>(), dropped = List<NodeId>()
  for id in roster.heard_of() {
    match roster.peer(id).standing {
      :trusted => {}
      :suspected(_) => suspected.push(id)
      :removed(_) => removed.push(id)
      :dropped => dropped.push(id)
    }
  }

  if roster.rank.life > 1 { text += ", life {roster.rank.life}" }
  text += ", health {ending.node.health}/{full_health}, counter {roster.rank.counter}"
  if not suspected.is_empty() { text += ", suspects {@name_list(suspected)}" }
  if not removed.is_empty() { text += ", has removed {@name_list(removed)}" }
  if not dropped.is_empty() { text += ", has dropped {@name_list(dropped)}" }
  text
}

fn Report.name(self, id: NodeId) -> Str { @names[Int(id)] }

fn Report.name_list(self, ids: [NodeId]) -> Text { ids.sorted().map(id => @name(id)).join(" ") }

fn describe(condition: Condition) -> Text {
  match condition {
    :crashed(at) => "crashed at {clock(at)}"
    :left(at) => "left at {clock(at)}"
    :stalled(_) => "stalled"
    :slow => "slow"
    :running => "running"
  }
}

fn clock(time: Duration) -> Text { "{time.ms() / 1000}.{(time.ms() % 1000).zero_pad(3)}s" }

test clock {
  0s     => "0.000s"
  61.05s => "61.050s"
}
