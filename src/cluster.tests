// The simulated network and the faults. The nodes' own rules are tested on whole runs in src/runs.
import ./drawn/rehearsal { Mishaps, Name, Rehearsal, Switches, five_ids, without_restarts }
import ./packet { Message }
import ./probe { ProbeId }
import ./rumor { Rank, Rumor }
import ./runs/play { five_nodes, play }
import ./script { parse }

// ---- A whole run ----

test "the seed decides the whole run" (seed: u64) {
  lines = ["at 0s lose 40% from * to * for 1m", "run 1m"]
  expect play(lines, seed).entries == play(lines, seed).entries
  expect play(lines, seed).entries != play(lines, seed ^ 1).entries
}

test "a run stops just short of its length, and ends in the conditions of that moment" {
  first = play(["at 0s crash c", "run 1m"], 1).entries[0]
  expect play(["at 0s crash c", "run {first.at}"], 1).entries.is_empty()
  expect play(["at 0s crash c", "run {first.at + 1ms}"], 1).entries.first() == first

  // Nothing happens in the last millisecond, which is when c crashes.
  lines = ["at 0s stall a for 10s", "at 9999.5ms crash c", "run 10s"]
  expect play(lines, 1).endings[..3].map(ending => ending.condition)
    == [:stalled(10s), :running, :crashed(9999500us)]
}

test "the smallest and the longest runs end" {
  expect run(parse("nodes a\nrun 1m"), 1, (_, _) => panic("nothing happens")).size == 1
  expect play(["run 0s"], 1).entries.is_empty()
  expect play(["at 0s stall * for 30000y", "at 9000y stall * for 30000y", "run 36000y"], 1).entries
    .is_empty()
}

// ---- Lag and loss ----

// The nodes a to e, with nothing queued, so that the only packets are the ones that a test sends.
fn quiet_cluster(lines: Str, seed: u64) -> Cluster {
  var cluster = Cluster(five_nodes([lines]), seed)
  cluster.queue.clear()
  cluster
}

// How long one packet takes, or none if it's lost.
fn Cluster.trip(edit self, from: Name, to: Name, now: Duration) -> Duration? {
  sender = NodeId(Int(from))
  message = Message.ping(ProbeId { origin: sender, number: 1 })
  packet = Packet { from: sender, to: NodeId(Int(to)), message, rumors: [] }
  @timeline.advance(now)
  @transmit(packet, now)
  arrival = try @queue.pop(is_earlier)
  expect arrival.machine == packet.to and arrival.packet == packet and @queue.is_empty()
  arrival.at - now
}

test "a packet takes 1 to 10 ms, plus the lag at both of its ends" (seed: u64) {
  (from, to, lag_ms) = each(
    (Name.c, Name.d, 0),
    (Name.a, Name.c, 1000),
    (Name.c, Name.a, 1000),
    (Name.a, Name.b, 1200),
  )
  var cluster =
    quiet_cluster("at 0s slow a by 1s for 1m\nat 0s slow b by 200ms for 1m\nrun 1m", seed)
  trips = List.filled_by(500, _ => cluster.trip(from, to, 5s) else panic("nothing is lost"))
  expect Set.of(trips) == Set.of(List.filled_by(10, index => 1ms * (lag_ms + 1 + index)))
}

test "a slow node's lag counts twice in a round trip, whichever side is probing" (seed: u64) {
  // With up to 20ms of latency, 140ms each way just meets the timeout of 300ms.
  expect play(["at 0s slow e by 140ms for 1m", "run 1m"], seed).entries.is_empty()

  late = play(["at 0s slow e by 150ms for 1m", "run 1m"], seed).entries
  expect Set.of(late.map(entry => Int(entry.node))) == Set.of([0, 1, 2, 3, 4])
}

// How many of 10,000 packets from a to b are lost.
fn lost(percents: [Int]) -> Int {
  lines = percents.map(percent => "at 0s lose {percent}% from a to b for 1m\n")
  var cluster = quiet_cluster(lines.join("") + "run 1m", 1)
  List.filled_by(10_000, _ => cluster.trip(:a, :b, 0s)).count(trip => trip is none)
}

test "each loss takes its own share of the packets" {
  expect lost([0]) == 0 and lost([100]) == 10_000 and lost([0, 100, 0]) == 10_000

  // These allow about four standard deviations.
  expect (lost([1]) - 100).abs() <= 40
  expect (lost([30]) - 3000).abs() <= 180
  expect (lost([50, 50]) - 7500).abs() <= 180
}

test "each packet meets just the lags and losses that are in force as it's sent" (
  mishaps: Mishaps,
  switches: Switches,
  from: Name,
  to: Name,
  seed: u64,
) {
  plan = Rehearsal { mishaps, switches }
  var cluster = quiet_cluster(plan.script(), seed)
  for second in 0..=121 {
    for now in [1s * second - 1us, 1s * second] {
      var lag = 0s, worst_loss = 0
      for mishap in plan.in_force(now) {
        if mishap is :slow(name, seconds, _) {
          lag += 1s * seconds * [from, to].count(end => end == name)
        }

        if mishap is :lose(tenths, sender, receiver, _)
            and (sender else from) == from
            and (receiver else to) == to {
          worst_loss = max(worst_loss, tenths)
        }
      }

      if cluster.trip(from, to, now) is some(trip) {
        expect worst_loss < 10 and lag + 1ms <= trip <= lag + 10ms
      } else {
        expect worst_loss > 0
      }
    }
  }
}

// ---- Conditions and lives ----

test "a node's condition is the worst that it's really going through" (
  mishaps: Mishaps,
  switches: Switches,
) {
  plan = without_restarts(mishaps, switches)
  var cluster = quiet_cluster(plan.script(), 1)
  for second in 0..=121 {
    for name in Name.all {
      (id, now) = (NodeId(Int(name)), 1s * second)
      trip = cluster.trip(name, name, now)
      condition = cluster.timeline.condition(id)
      if not plan.is_up(id, now) {
        expect condition is :crashed(_)
      } else if plan.is_stalled(id, now) {
        expect condition is :stalled(_)
      } else if trip is some(time) {
        expect condition == if time > 10ms { :slow } else { :running }
      }
    }
  }
}

test "whatever goes wrong, no node acts while it's crashed or stalled" (
  mishaps: Mishaps,
  switches: Switches,
  seed: u64,
) {
  plan = without_restarts(mishaps, switches)
  for entry in play([plan.script()], seed).entries {
    expect plan.is_up(entry.node, entry.at) and not plan.is_stalled(entry.node, entry.at)
  }
}

test "in any order of lines, each life begins and ends as in the plain model" (plan: Rehearsal) {
  var timeline = quiet_cluster(plan.script(), 1).timeline
  for second in 0..=121 {
    timeline.advance(1s * second)
    for id in five_ids {
      lives = plan.lives(id, 1s * second)
      expect timeline.life(id) == lives.size
      for index, life in lives {
        expect timeline.condition_in(id, u32(index + 1))
          == (life.end else timeline.machine_condition(id))
      }
    }
  }
}

// ---- The order at one moment ----

// What happens up to and including this time.
fn Cluster.run_through(edit self, end: Duration) -> ignorable List<Event> {
  var events = List<Event>()
  while @next_before(end + 1us) is some(next) { events += @handle(next) }

  events
}

test "an answer that arrives just as the timeout ends is in time" {
  // A round trip has 140ms of lag each way, and up to 20ms of latency.
  expect play(["at 0s slow e by 140ms for 10m", "run 10m"], 0).entries.is_empty()
}

test "a refutation that arrives just at the deadline prevents the removal" {
  var cluster = Cluster(parse("nodes a b\nat 0s crash b\nrun 1m"), 1)
  cluster.run_through(2s)
  deadline = cluster.machines[0].node.roster.next_deadline() else panic("b is suspected")
  cluster.run_through(deadline - 1us)

  // Another packet may arrive at the same moment, ahead of the refutation.
  (a, b) = (NodeId(0), NodeId(1))
  for counter in each(0, 1)..=1 {
    rumors: List<Rumor> = [Rumor { subject: b, rank: Rank { counter } }]
    ping = Packet { from: b, to: a, message: :ping(ProbeId { origin: b, number: 1 }), rumors }
    cluster.schedule(deadline, a, ping)
  }

  expect cluster.run_through(deadline) == [:cleared(b, 1)]
}

test "a restart loses the packets that had arrived, and reads one that arrives at that moment" {
  (arrival, is_read) = each((1s, false), (3s - 1us, false), (3s, true), (4s, true))
  script = "nodes a b\nat 0s crash b\nat 0s stall a for 5s\nat 2s crash a\nat 3s start a\nrun 1m"
  var cluster = Cluster(parse(script), 1)
  (a, b) = (NodeId(0), NodeId(1))
  rumors: List<Rumor> = [Rumor { subject: b, rank: Rank { life: 2 } }]
  ping = Packet { from: b, to: a, message: :ping(ProbeId { origin: b, number: 1 }), rumors }
  cluster.schedule(arrival, a, ping)
  expect cluster.run_through(5s - 1us).is_empty()
  expect cluster.run_through(5s).has(:welcomed(b, 2, false)) == is_read
}

test "leaves and starts at one moment act in the nodes' order, however they're written" (
  seed: u64,
) {
  in_order = ["at 5s leave a,b,d", "at 5s start a,b", "at 5s slow a by 1s for 1s", "run 1m"]
  mixed = [
    "at 5s slow a by 1s for 1s",
    "at 5s start b,a",
    "at 5s leave d,b",
    "at 5s leave a",
    "run 1m",
  ]
  entries = play(in_order, seed).entries
  expect entries.size > 0 and entries == play(mixed, seed).entries
}

// ---- For src/runs, which can't see the packets ----

// Who dropped whom for a goodbye that arrived when its leaver was already back.
pub fn stale_drops(plan: Script, seed: u64) -> List<(NodeId, NodeId)> {
  // For each life of a hearer and of a leaver, whether the goodbye was stale when it first arrived.
  var was_stale = Map<(NodeId, Int, NodeId, Int), Bool>(), cluster = Cluster(plan, seed)
  var drops = List<(NodeId, NodeId)>()
  while cluster.next_before(plan.length) is some(next) {
    (hearer, life) = (next.machine, cluster.timeline.life(next.machine))
    if next.packet is some(packet) {
      for goodbye in packet.rumors.filter(rumor => rumor.rank.is_goodbye) {
        key = (hearer, life, goodbye.subject, goodbye.rank.life)
        if not was_stale.has(key) { was_stale[key] = cluster.timeline.is_stale(goodbye, next.at) }
      }
    }

    for event in cluster.handle(next) {
      :dropped(leaver, left_in) = event else continue
      if was_stale[(hearer, life, leaver, left_in)] { drops.push((hearer, leaver)) }
    }
  }

  drops
}

// Whether the goodbye's subject is back. One that's still within its usual latency doesn't count,
// as no overload has held it up.
fn Timeline.is_stale(self, goodbye: Rumor, now: Duration) -> Bool {
  @condition(goodbye.subject) is not :left(_)
    and @condition_in(goodbye.subject, goodbye.rank.life) is :left(at)
    and now > at + 10ms
}
