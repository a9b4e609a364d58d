import ./cluster { run }
import ./drawn/rehearsal { Name, Rehearsal }
import ./event { Event }
import ./rumor { Accuser, Rank }
import ./runs/play { five_nodes }
import ./script

const names: List<Text> = ["a", "b", "c", "d", "e"]

fn testimony(accuser: Size, health: u8, source: Size, heard_at: Duration) -> Testimony {
  Testimony { accuser: Accuser { id: NodeId(accuser), health }, source: NodeId(source), heard_at }
}

// What a holds against e. No two of its numbers are alike, so that none can stand in for another.
fn full_case() -> Suspicion {
  var suspicion = Suspicion(testimony(1, 7, source: 2, heard_at: 10s), 6s, Stretch {})
  _ = suspicion.add(testimony(0, 5, source: 0, heard_at: 11.25s))
  _ = suspicion.add(testimony(3, 0, source: 3, heard_at: 12s))
  _ = suspicion.add(testimony(2, 2, source: 1, heard_at: 13s))
  suspicion.extend(1.5s)
  suspicion
}

// What's printed when a has this event at 20s, while e is running.
fn printed(event: Event, is_tracing: Bool) -> Text {
  var report = Report(names, is_tracing)
  report.record(Entry { at: 20s, node: NodeId(0), event }, Timeline([], names.size))
}

test "a removal shows all of its evidence" {
  expected = """
    20.000s a removes e (running)
      counter 3 unrefuted since 10.000s, with 6s allowed for 4 accusers
      extended by 1.500s, as a itself was stalled
      accused by b (health 7/8): heard from c at 10.000s
      accused by a (health 5/8): its own probe failed at 11.250s
      accused by d (health 0/8): heard from d at 12.000s
      accused by c (health 2/8): heard from b at 13.000s

    """
  expect printed(
    :removed(NodeId(4), Rank { counter: 3 }, full_case()),
    is_tracing: each(false, true),
  ) == expected
}

test "a removal gives the stretched wait, then each factor, and then the stall" {
  stretch = Stretch { health: 3, restores: 5 }
  var suspicion = Suspicion(testimony(1, 7, source: 2, heard_at: 10s), 6s, stretch)
  suspicion.extend(1.5s)
  expected = """
    20.000s a removes e (running)
      counter 9 unrefuted since 10.000s, with 1536s allowed for 1 accuser
      stretched 4x, as a itself had health 3/8
      stretched 8x, as a had lately restored e
      extended by 1.500s, as a itself was stalled
      accused by b (health 7/8): heard from c at 10.000s

    """
  expect printed(:removed(NodeId(4), Rank { counter: 9 }, suspicion), is_tracing: false) == expected
  expect printed(:suspected(NodeId(4), Rank { counter: 9 }, suspicion), is_tracing: true)
    == "20.000s a suspects e at counter 9 until 1547.500s, accused by b\n"
}

test "a restore is always shown, and the other events only in a trace" {
  e = NodeId(4)
  expect printed(:restored(e, 3), is_tracing: each(false, true))
    == "20.000s a restores e at counter 3\n"

  traced: List<(Event, Text)> = [
    (
      :suspected(e, Rank { counter: 3 }, full_case()),
      "suspects e at counter 3 until 17.500s, accused by b a d c",
    ),
    (:cleared(e, 3), "clears e at counter 3"),
    (:refuted(3), "refutes with counter 3"),
    (:health_changed(6, 2), "goes from health 6 to 2"),
  ]
  for (event, words) in traced {
    expect printed(event, is_tracing: true) == "20.000s a {words}\n"
    expect printed(event, is_tracing: false) == ""
  }
}

test "the summary counts every removal, by the condition of the node that was removed" {
  plan = script.parse(
    "nodes a b c d e\nat 0s crash b\nat 0s stall c for 1m\nat 0s slow d by 1s for 1m\nrun 1m"
  )
  var report = Report(names, is_tracing: false), timeline = Timeline(plan.faults, names.size)
  timeline.advance(20s)
  for subject in [1, 2, 3, 4, 4, 4] {
    removal = Event.removed(NodeId(subject), Rank { counter: 0 }, full_case())
    _ = report.record(Entry { at: 20s, node: NodeId(0), event: removal }, timeline)
  }

  expect report.summary(1m, [])
    == "60.000s end, after 6 removals: 1 of crashed nodes, 2 of stalled or slow ones, 3 of running ones\n"
}

test "the summary writes all of its large counts the same way" {
  tally = Tally { crashed: 1000, impaired: 2000, running: 3000 }
  expect Report { names, is_tracing: false, tally }.summary(1m, [])
    == "60.000s end, after 6,000 removals: "
      + "1,000 of crashed nodes, 2,000 of stalled or slow ones, 3,000 of running ones\n"
}

test "a welcome is shown if the peer was gone, and otherwise only in a trace" {
  (e, line) = (NodeId(4), "20.000s a welcomes e in life 3\n")
  expect printed(:welcomed(e, 3, true), is_tracing: each(false, true)) == line
  expect printed(:welcomed(e, 3, false), is_tracing: true) == line
  expect printed(:welcomed(e, 3, false), is_tracing: false) == ""
}

test "a drop is always shown" {
  expect printed(:dropped(NodeId(4), 3), is_tracing: each(false, true))
    == "20.000s a drops e, which said goodbye\n"
}

// How a report's parentheses start for a node in this condition, and its place in the summary.
table verdict(condition: Condition) -> (Str, Int) {
  :crashed(_) => ("crashed", 0)
  :left(_)    => ("left", 0)
  :stalled(_) => ("stalled", 1)
  :slow       => ("slow", 1)
  :running    => ("running", 2)
}

test "through any restarts, a removal is judged by the peer's life when the suspicion began" (
  plan: Rehearsal,
  deaf: Name,
  seed: u64,
) {
  // A node that hears nothing suspects lives that it has never heard of.
  deafened = five_nodes(["at 0s lose 100% from * to {deaf.name} for 1h", plan.script(6m)])
  var report = Report(deafened.names, is_tracing: false), counts = [0; 3]
  _ = run(deafened, seed, (entry, timeline) => {
    printed = report.record(entry, timeline)
    :removed(id, _, suspicion) = entry.event else return
    life = plan.lives(id, entry.at)[plan.lives(id, suspicion.since()).size - 1]
    condition = life.end else timeline.machine_condition(id)
    (word, place) = verdict(condition)
    when = if condition is :crashed(at) | :left(at) { " at {at.seconds()}.000s" } else { "" }
    expect printed.contains(" removes {deafened.names[Int(id)]} ({word}{when})\n")
    counts[place] += 1
  })

  expect report.summary(6m, []).ends_with(
    ": {counts[0]} of crashed nodes, {counts[1]} of stalled or slow ones, {counts[2]} of running ones\n"
  )
}
