// Drawn scripts for the nodes a to e, with a plain model of what's really so of each node.
import ../faults { Condition }
import ../rumor { NodeId }
import ./ranges { LagSeconds, LossTenths, Second }

pub type Name = a | b | c | d | e

pub const five_ids = List.filled_by(5, index => NodeId(index))

pub type Mishap =
  | stall(Name, length: Second)
  | slow(Name, lag: LagSeconds, length: Second)
  | lose(LossTenths, from: Name?, to: Name?, length: Second)

pub type Mishaps = List<(Second, Mishap)> where it.size <= 8

// These are in the order that they act at any one moment. The plain model has its own, so that it
// doesn't take the order from the code that it checks.
pub type Verb = crash | leave | start

// A script's line, for one node or for all. With `back_after`, a start follows it.
pub data Switch { at: Second, verb: Verb, name: Name?, back_after: Second? }
pub type Switches = List<Switch> where it.size <= 18

// Faults among the nodes a to e, which also leave and start. All of it is over by 2m.
pub data Rehearsal { mishaps: Mishaps, switches: Switches }

// Keeps just the crashes of single nodes, other than `spared`, so that nobody leaves or starts. A
// test draws the two lists as parameters of its own, since inside a Rehearsal they come out
// shorter.
pub fn without_restarts(mishaps: Mishaps, switches: Switches, spared: Name? = none) -> Rehearsal {
  crashes =
    switches.filter(each => each.verb is :crash and each.name is not none and each.name != spared)
  Rehearsal { mishaps, switches: crashes.map(each => Switch { ..each, back_after: none }) }
}

pub fn Rehearsal.script(self, length: Duration = 4m) -> Text {
  var text = "run {length}"
  for (at, mishap) in @mishaps {
    text += "\nat {at}s "
    text += match mishap {
      :stall(name, seconds) => "stall {name.name} for {seconds}s"
      :slow(name, lag, seconds) => "slow {name.name} by {lag}s for {seconds}s"
      :lose(tenths, from, to, seconds) => {
        "lose {tenths * 10}% from {group(from)} to {group(to)} for {seconds}s"
      }
    }
  }

  for (at, verb, name) in @switch_lines() { text += "\nat {at} {verb.name} {group(name)}" }
  text
}

fn Rehearsal.switch_lines(self) -> List<(Duration, Verb, Name?)> {
  var lines = List<(Duration, Verb, Name?)>()
  for Switch { at, verb, name, back_after } in @switches {
    if back_after is some(gap) { lines.push((1s * (at + gap), :start, name)) }
    lines.push((1s * at, verb, name))
  }

  lines
}

fn group(name: Name?) -> Text {
  if name is some(one) { one.name } else { "*" }
}

pub data Span { from: Duration, end: Condition? = none }

// A plain model of a node's lives up to this time.
pub fn Rehearsal.lives(self, id: NodeId, now: Duration) -> List<Span> {
  var lives: List<Span> = [Span { from: 0s }]
  for (at, verb, name) in @switch_lines().sorted_by(line => (line.0, Int(line.1))) {
    if at > now or (name is some(one) and Int(one) != Int(id)) { continue }
    last = lives.size - 1
    is_up = lives[last].end is none
    match verb {
      :crash => if is_up { lives[last].end = :crashed(at) }
      :leave => if is_up { lives[last].end = :left(at) }
      :start => if not is_up { lives.push(Span { from: at }) }
    }
  }

  lives
}

pub fn Rehearsal.is_up(self, id: NodeId, now: Duration) -> Bool {
  @lives(id, now).any(life => life.end is none)
}

// The nodes that are down when it's all over.
pub fn Rehearsal.down(self) -> Set<NodeId> { Set.of(five_ids.filter(id => not @is_up(id, 2m))) }

// The mishaps that are in force, worked out afresh for each moment.
pub fn Rehearsal.in_force(self, now: Duration) -> List<Mishap> {
  @mishaps.filter_map(((at, mishap)) => {
    length = match mishap {
      :stall(_, seconds) | :slow(_, _, seconds) | :lose(_, _, _, seconds) => seconds
    }

    if 1s * at <= now < 1s * (at + length) { mishap } else { none }
  })
}

pub fn Rehearsal.is_stalled(self, id: NodeId, now: Duration) -> Bool {
  @in_force(now).any(mishap => mishap is :stall(name, _) and Int(name) == Int(id))
}

// Links that lose everything for an hour. None of them is to or from the helper.
pub data BrokenLinks { is_broken: [[Bool; 5]; 5], helper: Name }

pub fn BrokenLinks.lines(self) -> Text {
  var text = ""
  others = Name.all.filter(name => name != @helper)
  for from in others {
    for to in others.filter(name => @is_broken[Int(from)][Int(name)]) {
      text += "at 0s lose 100% from {from.name} to {to.name} for 1h\n"
    }
  }

  text
}
