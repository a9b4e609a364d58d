import ./drawn/deploy { Deploy, DeploySeconds }
import ./drawn/overload { Bout, Bouts, Overload, just, overload_length }
import ./drawn/ranges { Second }
import ./drawn/rehearsal {
  BrokenLinks, Mishaps, Name, Rehearsal, Switches, five_ids, without_restarts,
}
import ./drawn/tuning { Tuning }
import ./faults { Fault }
import ./packet { Message }
import ./probe { ProbeId }
import ./report { Report }
import ./roster { Roster }
import ./rumor { Rank, Rumor }
import ./script { parse }
import ./timeouts { usual_timeouts }

data Run { entries: List<Entry>, endings: List<Ending> }

fn play_script(script: Script, seed: u64) -> Run {
  var entries = List<Entry>()
  endings = run(script, seed, (entry, _) => entries.push(entry))
  Run { entries, endings }
}

// A script of the nodes a to e, which have the ids 0 to 4.
fn five_nodes(lines: [Str]) -> Script { parse("nodes a b c d e\n" + lines.join("\n")) }

fn play(lines: [Str], seed: u64) -> Run { play_script(five_nodes(lines), seed) }

// Who removed whom, sorted.
fn Run.removals(self) -> List<(Int, Int)> {
  @entries
    .filter_map(entry => {
      if entry.event is :removed(subject, _, _) { (Int(entry.node), Int(subject)) } else { none }
    })
    .sorted()
}

test "nothing happens in a healthy cluster" (seed: u64) {
  expect play(["run 1m"], seed).entries.is_empty()
}

test "every survivor removes a crashed node, and nobody else" (seed: u64) {
  outcome = play(["at 10s crash c", "run 1m"], seed)
  expect outcome.removals() == [(0, 2), (1, 2), (3, 2), (4, 2)]
  expect outcome.entries.all(entry => entry.at > 10s and entry.node != NodeId(2))
  expect outcome.endings[2].condition == :crashed(10s)
}

test "a lone survivor removes everyone" (seed: u64) {
  expect play(["at 1s crash b,c,d,e", "run 5m"], seed).removals()
    == [(0, 1), (0, 2), (0, 3), (0, 4)]
}

test "a node does nothing during a short stall, and then refutes in time" (seed: u64) {
  outcome = play(["at 10s stall e for 3s", "at 12s stall e for 3s", "run 1m"], seed)
  expect outcome.entries.all(entry => entry.node != NodeId(4) or not 10s <= entry.at < 15s)
  expect outcome.removals().is_empty()
  expect outcome.entries.any(entry => entry.event is :suspected(_, _, _))
    == (outcome.endings[4].node.roster.rank.counter > 0)
}

test "helpers get around one broken link" (seed: u64) {
  outcome = play(["at 0s lose 100% from a to b for 2m", "run 2m"], seed)
  expect outcome.entries.size > 0
  expect outcome.entries.all(entry => entry.event is :health_changed(_, _))
}

test "an overloaded node doubts itself, and nobody loses a healthy one" (seed: u64) {
  outcome = play(["at 10s slow e by {each(1, 2, 5)}s for 1m", "run 90s"], seed)
  expect outcome.entries.any(entry => {
    entry.node == NodeId(4) and entry.event is :health_changed(_, health) and health <= 4
  })

  expect outcome.removals().all(((_, subject)) => subject == 4)
}

test "a node that hears nothing can't make the others remove each other" (seed: u64) {
  outcome = play(["at 10s lose 100% from * to e for 2m", "run 2m"], seed)
  expect outcome.removals().all(((remover, subject)) => remover == 4 or subject == 4)
}

test "the seed decides the whole run" (seed: u64) {
  lines = ["at 0s lose 40% from * to * for 1m", "run 1m"]
  expect play(lines, seed).entries == play(lines, seed).entries
  expect play(lines, seed).entries != play(lines, seed ^ 1).entries
}

fn Run.is_whole(self) -> Bool {
  @endings.all(ending => {
    roster = ending.node.roster
    roster.heard_of().all(id => roster.peer(id).standing is :trusted)
  })
}

test "two sides that removed each other come back together when the network heals" (seed: u64) {
  (one, other) = each(("a,b", "c,d,e"), ("a", "b,c,d,e"))
  outcome = play(
    [
      "at 0s lose 100% from {one} to {other} for 6m",
      "at 0s lose 100% from {other} to {one} for 6m",
      "run 7m",
    ],
    seed,
  )
  expect outcome.removals().has((0, 4)) and outcome.removals().has((4, 0))
  expect outcome.is_whole()
}

test "a node that's removed during a long stall comes back" (seed: u64) {
  outcome = play(["at 10s stall e for 1m", "run 2m"], seed)
  expect outcome.removals() == [(0, 4), (1, 4), (2, 4), (3, 4)]
  expect outcome.is_whole()
}

test "a removed node gets to refute, though its remover can't reach it directly" {
  lines = ["at 0s lose 100% from a to b for 1h", "at 10s lose 100% from a to * for 5m", "run 8m"]
  outcome = play(lines, 1)
  expect outcome.removals().has((0, 1))
  expect outcome.is_whole()
}

test "a node that missed a refutation still learns of it, though it can't hear the refuter" {
  outcome = play(
    [
      "at 0s lose 100% from b to a for 1h",
      "at 10s stall b for 1m",
      "at 69s lose 100% from * to a for 15s",
      "run 5m",
    ],
    1,
  )
  expect outcome.removals().has((0, 1)) and outcome.endings[1].node.roster.rank.counter > 0
  expect outcome.is_whole()
}

test "a node that stalls before its accusation gets out removes nobody on waking" (seed: u64) {
  outcome = play(["at 0s lose 100% from e to * for 3s", "at 3s stall e for 2m", "run 4m"], seed)
  expect outcome.entries.any(entry => {
    entry.node == NodeId(4) and entry.at < 3s and entry.event is :suspected(_, _, _)
  })

  expect outcome.removals().all(((_, subject)) => subject == 4)
}

test "an answer that arrives just as the timeout ends is in time" {
  // A round trip has 140ms of lag each way, and up to 20ms of latency.
  expect play(["at 0s slow e by 140ms for 10m", "run 10m"], 0).entries.is_empty()
}

// What happens up to and including this time.
fn Cluster.run_through(edit self, end: Duration) -> ignorable List<Event> {
  var events = List<Event>()
  while @next_before(end + 1us) is some(next) { events += @handle(next) }

  events
}

test "a refutation that arrives just at the deadline prevents the removal" {
  var cluster = Cluster(parse("nodes a b\nat 0s crash b\nrun 1m"), 1)
  cluster.run_through(2s)
  deadline = cluster.machines[0].node.roster.next_deadline() else panic("b is suspected")
  cluster.run_through(deadline - 1us)

  // Another packet may arrive at the same moment, ahead of the refutation.
  (a, b) = (NodeId(0), NodeId(1))
  for counter in each(0, 1)..=1 {
    rumors: List<Rumor> = [Rumor { subject: b, rank: Rank { counter } }]
    ping = Packet { from: b, to: a, message: :ping(ProbeId { origin: b, number: 1 }), rumors }
    cluster.schedule(deadline, a, ping)
  }

  expect cluster.run_through(deadline) == [:cleared(b, 1)]
}

// Whether this node's own probe of the subject had failed by then.
fn Run.had_accused(self, accuser: NodeId, subject: NodeId, rank: Rank, by: Duration) -> Bool {
  @entries.any(entry => {
    entry.node == accuser
      and entry.at <= by
      and entry.event is :suspected(id, at_rank, suspicion)
      and (id, at_rank) == (subject, rank)
      and suspicion.evidence.any(each => each.source == accuser and each.accuser.id == accuser)
  })
}

test "whatever goes wrong, each removal has real, distinct accusers and a full wait" (
  mishaps: Mishaps,
  switches: Switches,
  seed: u64,
) {
  outcome = play([without_restarts(mishaps, switches).script()], seed)
  expect outcome.entries.map(entry => entry.at).is_sorted()
  for entry in outcome.entries {
    :removed(subject, rank, suspicion) = entry.event else continue
    accusers = Set.of(suspicion.evidence.map(each => each.accuser.id))
    expect accusers.size == suspicion.evidence.size and not accusers.has(subject)
    expect accusers.all(accuser => outcome.had_accused(accuser, subject, rank, entry.at))
    expect entry.at - suspicion.evidence[0].heard_at >= [48s, 24s, 12s, 6s][accusers.size - 1]
  }
}

// `play_for` runs the same faults for a given time. By `length` no survivor may be removed, and
// only a stretched wait excuses a crashed node that isn't, until its deadline.
fn expect_just_removed(crashed: Set<NodeId>, length: Duration, play_for: fn(Duration) -> Run) {
  var outcome = play_for(length), deadlines = List<Duration>()
  for roster in outcome.survivors(crashed) {
    for id in roster.heard_of() {
      expect crashed.has(id) or not roster.has_removed(id)
      if crashed.has(id) and roster.peer(id).standing is :suspected(suspicion) {
        expect suspicion.stretch.factor() > 1
        deadlines.push(suspicion.deadline())
      }
    }
  }

  if deadlines.max() is some(last) { outcome = play_for(last + 1ms) }
  ids = outcome.endings.map(ending => ending.node.roster.me)
  for roster in outcome.survivors(crashed) {
    expect Set.of(ids.filter(id => roster.has_removed(id))) == crashed
  }
}

fn Run.survivors(self, crashed: Set<NodeId>) -> List<Roster> {
  @endings.map(ending => ending.node.roster).filter(roster => not crashed.has(roster.me))
}

test "whatever went wrong, the survivors end up having removed just the crashed" (
  mishaps: Mishaps,
  switches: Switches,
  seed: u64,
) {
  plan = without_restarts(mishaps, switches)
  expect_just_removed(plan.down(), 4m, time => play([plan.script(time)], seed))
}

test "whichever links stay broken, one helper that reaches everyone brings the survivors back" (
  mishaps: Mishaps,
  switches: Switches,
  cut_off: Name,
  links: BrokenLinks,
  seed: u64,
) {
  plan = without_restarts(mishaps, switches, spared: links.helper)

  // The outage is long enough for a removal with just one accuser, at the worst health.
  outage = each("from {cut_off.name} to *", "from * to {cut_off.name}")
  expect_just_removed(plan.down(), 13m, time => {
    play([plan.script(time), "at 0s lose 100% {outage} for 5m", links.lines()], seed)
  })
}

// Works out each wait afresh from the events before it. A packet's rumors come before the change in
// health that it causes, and a failed probe's cost comes before its accusation.
fn Run.expect_stretched_waits(self) {
  var healths = List.filled(5, 8), restores = List<(NodeId, NodeId, Duration)>()
  var factors = Map<(NodeId, NodeId, Rank), Int>()
  for Entry { at, node, event } in @entries {
    match event {
      :health_changed(_, health) => healths[Int(node)] = health
      :restored(id, _) => restores.push((node, id, at))
      :suspected(id, rank, suspicion) | :removed(id, rank, suspicion) => {
        if not factors.has((node, id, rank)) {
          recent =
            restores.count(((who, whom, time)) => (who, whom) == (node, id) and time + 10m > at)
          for_health = [4, 4, 4, 4, 4, 2, 2, 1, 1][healths[Int(node)]]
          factors[(node, id, rank)] = for_health << min(recent, 3)
        }

        wait = [48s, 24s, 12s, 6s][suspicion.evidence.size - 1] * factors[(node, id, rank)]
        expect suspicion.deadline() == suspicion.since() + wait + suspicion.extension
      }
      :refuted(_) | :cleared(_, _) | :welcomed(_, _, _) | :dropped(_, _) => {}
    }
  }
}

test "whatever goes wrong, each wait is stretched by the health and restores that it began with" (
  mishaps: Mishaps,
  switches: Switches,
  lag: Second,
  seed: u64,
) {
  // The long lag makes restores pile up, and grow old.
  lines = [without_restarts(mishaps, switches).script(15m), "at 1m slow e by {lag}s for 1h"]
  play(lines, seed).expect_stretched_waits()
}

test "a node with both factors at their highest still removes a crashed peer, after 1536s" {
  lines = ["at 0s slow e by 30s for 3m", "at 5m crash b,c,d,e", "run 32m"]
  outcome = play(lines, 1)
  expect outcome.entries.last() is some(entry)
    and entry.event is :removed(id, _, suspicion)
    and (entry.node, id) == (NodeId(0), NodeId(4))
    and entry.at - suspicion.since() == 1536s
}

type Belief = trusted | suspected | removed | dropped

// What a node's operator would believe of it, from its events alone.
type Follower {
  health: Int = 8,
  counter: Int = 0,
  beliefs: List<Belief> = List.filled(5, Belief.trusted),
}

fn Follower.change(edit self, id: NodeId, from: [Belief], to: Belief) {
  expect from.has(@beliefs[Int(id)])
  @beliefs[Int(id)] = to
}

fn Follower.follow(edit self, event: Event) {
  match event {
    :health_changed(before, after) => {
      expect before == @health and after != before
      @health = after
    }
    :refuted(counter) => {
      expect counter == @counter + 1
      @counter = counter
    }
    :suspected(id, _, _) => @change(id, [:trusted, :suspected], :suspected)
    :cleared(id, _) => @change(id, [:suspected], :trusted)
    :removed(id, _, _) => @change(id, [:suspected], :removed)
    :restored(id, _) => @change(id, [:removed], :trusted)
    :welcomed(id, _, true) => @change(id, [:removed, :dropped], :trusted)
    :welcomed(id, _, false) => @change(id, [:trusted, :suspected], :trusted)
    :dropped(id, _) => @change(id, Belief.all, :dropped)
  }
}

fn Run.expect_complete_events(self) {
  var followers = List.filled(5, Follower {}), accused_at = Map<(NodeId, NodeId), Rank>()
  for entry in @entries {
    followers[Int(entry.node)].follow(entry.event)
    match entry.event {
      :suspected(id, rank, _) => accused_at[(entry.node, id)] = rank
      :removed(id, rank, _) => expect accused_at.get((entry.node, id)) == rank
      :cleared(id, counter) | :restored(id, counter) => {
        expect accused_at[(entry.node, id)].counter < counter <= followers[Int(id)].counter
      }
      :health_changed(_, _) | :refuted(_) | :welcomed(_, _, _) | :dropped(_, _) => {}
    }
  }

  for index, ending in @endings { followers[index].expect_same_as(ending.node) }
}

fn Follower.expect_same_as(self, node: Node) {
  beliefs = List.filled_by(5, id => match node.roster.peer(NodeId(id)).standing {
    :trusted => Belief.trusted
    :suspected(_) => Belief.suspected
    :removed(_) => Belief.removed
    :dropped => Belief.dropped
  })

  expect self == Follower { health: node.health, counter: node.roster.rank.counter, beliefs }
}

test "whatever goes wrong, a node's events tell all that it did" (
  mishaps: Mishaps,
  switches: Switches,
  seed: u64,
) {
  play([without_restarts(mishaps, switches).script()], seed).expect_complete_events()
}

test "a node that's removed again and again is reported each time" {
  outcome = play(["at 0s slow e by {each(3, 5, 30)}s for 20m", "run 15m"], 1)
  expect outcome.entries.any(entry => entry.event is :removed(_, rank, _) and rank.counter >= 2)
  outcome.expect_complete_events()
}

test "a run stops just short of its length, and ends in the conditions of that moment" {
  first = play(["at 0s crash c", "run 1m"], 1).entries[0]
  expect play(["at 0s crash c", "run {first.at}"], 1).entries.is_empty()
  expect play(["at 0s crash c", "run {first.at + 1ms}"], 1).entries.first() == first

  // Nothing happens in the last millisecond, which is when c crashes.
  lines = ["at 0s stall a for 10s", "at 9999.5ms crash c", "run 10s"]
  expect play(lines, 1).endings[..3].map(ending => ending.condition)
    == [:stalled(10s), :running, :crashed(9999500us)]
}

test "the smallest and the longest runs end" {
  expect run(parse("nodes a\nrun 1m"), 1, (_, _) => panic("nothing happens")).size == 1
  expect play(["run 0s"], 1).entries.is_empty()
  expect play(["at 0s stall * for 30000y", "at 9000y stall * for 30000y", "run 36000y"], 1).entries
    .is_empty()
}

// The nodes a to e, with nothing queued, so that the only packets are the ones that a test sends.
fn quiet_cluster(lines: Str, seed: u64) -> Cluster {
  var cluster = Cluster(five_nodes([lines]), seed)
  cluster.queue.clear()
  cluster
}

// How long one packet takes, or none if it's lost.
fn Cluster.trip(edit self, from: Name, to: Name, now: Duration) -> Duration? {
  sender = NodeId(Int(from))
  message = Message.ping(ProbeId { origin: sender, number: 1 })
  packet = Packet { from: sender, to: NodeId(Int(to)), message, rumors: [] }
  @timeline.advance(now)
  @transmit(packet, now)
  arrival = try @queue.pop(is_earlier)
  expect arrival.machine == packet.to and arrival.packet == packet and @queue.is_empty()
  arrival.at - now
}

test "a packet takes 1 to 10 ms, plus the lag at both of its ends" (seed: u64) {
  (from, to, lag_ms) = each(
    (Name.c, Name.d, 0),
    (Name.a, Name.c, 1000),
    (Name.c, Name.a, 1000),
    (Name.a, Name.b, 1200),
  )
  var cluster =
    quiet_cluster("at 0s slow a by 1s for 1m\nat 0s slow b by 200ms for 1m\nrun 1m", seed)
  trips = List.filled_by(500, _ => cluster.trip(from, to, 5s) else panic("nothing is lost"))
  expect Set.of(trips) == Set.of(List.filled_by(10, index => 1ms * (lag_ms + 1 + index)))
}

test "a slow node's lag counts twice in a round trip, whichever side is probing" (seed: u64) {
  // With up to 20ms of latency, 140ms each way just meets the timeout of 300ms.
  expect play(["at 0s slow e by 140ms for 1m", "run 1m"], seed).entries.is_empty()

  late = play(["at 0s slow e by 150ms for 1m", "run 1m"], seed).entries
  expect Set.of(late.map(entry => Int(entry.node))) == Set.of([0, 1, 2, 3, 4])
}

// How many of 10,000 packets from a to b are lost.
fn lost(percents: [Int]) -> Int {
  lines = percents.map(percent => "at 0s lose {percent}% from a to b for 1m\n")
  var cluster = quiet_cluster(lines.join("") + "run 1m", 1)
  List.filled_by(10_000, _ => cluster.trip(:a, :b, 0s)).count(trip => trip is none)
}

test "each loss takes its own share of the packets" {
  expect lost([0]) == 0 and lost([100]) == 10_000 and lost([0, 100, 0]) == 10_000

  // These allow about four standard deviations.
  expect (lost([1]) - 100).abs() <= 40
  expect (lost([30]) - 3000).abs() <= 180
  expect (lost([50, 50]) - 7500).abs() <= 180
}

test "each packet meets just the lags and losses that are in force as it's sent" (
  mishaps: Mishaps,
  switches: Switches,
  from: Name,
  to: Name,
  seed: u64,
) {
  plan = Rehearsal { mishaps, switches }
  var cluster = quiet_cluster(plan.script(), seed)
  for second in 0..=121 {
    for now in [1s * second - 1us, 1s * second] {
      var lag = 0s, worst_loss = 0
      for mishap in plan.in_force(now) {
        if mishap is :slow(name, seconds, _) {
          lag += 1s * seconds * [from, to].count(end => end == name)
        }

        if mishap is :lose(tenths, sender, receiver, _)
            and (sender else from) == from
            and (receiver else to) == to {
          worst_loss = max(worst_loss, tenths)
        }
      }

      if cluster.trip(from, to, now) is some(trip) {
        expect worst_loss < 10 and lag + 1ms <= trip <= lag + 10ms
      } else {
        expect worst_loss > 0
      }
    }
  }
}

test "a node's condition is the worst that it's really going through" (
  mishaps: Mishaps,
  switches: Switches,
) {
  plan = without_restarts(mishaps, switches)
  var cluster = quiet_cluster(plan.script(), 1)
  for second in 0..=121 {
    for name in Name.all {
      (id, now) = (NodeId(Int(name)), 1s * second)
      trip = cluster.trip(name, name, now)
      condition = cluster.timeline.condition(id)
      if not plan.is_up(id, now) {
        expect condition is :crashed(_)
      } else if plan.is_stalled(id, now) {
        expect condition is :stalled(_)
      } else if trip is some(time) {
        expect condition == if time > 10ms { :slow } else { :running }
      }
    }
  }
}

test "whatever goes wrong, no node acts while it's crashed or stalled" (
  mishaps: Mishaps,
  switches: Switches,
  seed: u64,
) {
  plan = without_restarts(mishaps, switches)
  for entry in play([plan.script()], seed).entries {
    expect plan.is_up(entry.node, entry.at) and not plan.is_stalled(entry.node, entry.at)
  }
}

// The accusers behind every suspicion that a healthy node had of another.
fn Run.accusers_of_the_healthy(self, overloaded: NodeId) -> Set<NodeId> {
  var accusers = Set<NodeId>()
  for entry in @entries {
    :suspected(subject, _, suspicion) = entry.event else continue
    if entry.node == overloaded or subject == overloaded { continue }
    accusers.extend(suspicion.evidence.map(testimony => testimony.accuser.id))
  }

  accusers
}

fn Run.removals_among_the_healthy(self, overloaded: NodeId) -> List<(Int, Int)> {
  @removals()
    .filter(((remover, subject)) => Int(overloaded) != remover and Int(overloaded) != subject)
}

test "with any overload and any timeouts, the healthy ones don't remove each other" (
  overload: Overload,
  tuning: Tuning,
  seed: u64,
) {
  outcome = play_script(overload.script(timeouts: each(usual_timeouts, tuning.timeouts())), seed)
  expect outcome.removals_among_the_healthy(overload.machine()).is_empty()
  expect outcome.accusers_of_the_healthy(overload.machine()).all(id => id == overload.machine())
  expect outcome.is_whole()
}

// The test above would pass if the accusations never got out, so this one makes sure that they do.
test "the healthy ones believe an overloaded machine's accusations, until they're refuted" {
  bouts: Bouts = [
    Bout { strain: :lose_received(each(7, 10), :everyone), start: 0, length: (60, 0), gap: 0 },
    Bout { strain: :slow(each(1, 9), 0), start: 0, length: (20, 0), gap: 5 },
    Bout { strain: :stall, start: 10, length: (4, 0), gap: 15 },
  ]
  overload = Overload { size: each(3, 4, 8, 17, 33), position: 1, bouts }
  outcome = play_script(overload.script(), 1)
  expect outcome.accusers_of_the_healthy(NodeId(1)) == Set.of([NodeId(1)])
  expect outcome.removals_among_the_healthy(NodeId(1)).is_empty() and outcome.is_whole()
}

test "at any size, and despite an overloaded machine, every survivor removes just the crashed" (
  overload: Overload,
  crashes: List<(Second, u8)>,
  seed: u64,
) {
  var faults = List<Fault>(), crashed = Set<NodeId>()
  for (start, position) in crashes {
    victim = NodeId(Int(position) % overload.size)
    faults.push(Fault { at: 2s * start, effect: :moment(:crash, just(victim)) })
    crashed.add(victim)
  }

  // A lone survivor at health 0 takes 8.1s to accuse each peer, and may be partway through a lap.
  length = overload_length + 2m + 17s * overload.size
  expect_just_removed(crashed, length, time => play_script(overload.script(faults, time), seed))
}

test "a node that lags by 30s for 90s removes none of its healthy peers" (seed: u64) {
  outcome = play(["at 10s slow e by 30s for 90s", "run 11m"], seed)
  expect outcome.removals().all(((_, subject)) => subject == 4) and outcome.is_whole()
}

test "a node that lags by 3s for ten minutes is removed once by each of the others" (seed: u64) {
  outcome = play(["at 10s slow e by 3s for 10m", "run 11m"], seed)
  expect outcome.removals() == [(0, 4), (1, 4), (2, 4), (3, 4)] and outcome.is_whole()
}

test "a restart loses the packets that had arrived, and reads one that arrives at that moment" {
  (arrival, is_read) = each((1s, false), (3s - 1us, false), (3s, true), (4s, true))
  script = "nodes a b\nat 0s crash b\nat 0s stall a for 5s\nat 2s crash a\nat 3s start a\nrun 1m"
  var cluster = Cluster(parse(script), 1)
  (a, b) = (NodeId(0), NodeId(1))
  rumors: List<Rumor> = [Rumor { subject: b, rank: Rank { life: 2 } }]
  ping = Packet { from: b, to: a, message: :ping(ProbeId { origin: b, number: 1 }), rumors }
  cluster.schedule(arrival, a, ping)
  expect cluster.run_through(5s - 1us).is_empty()
  expect cluster.run_through(5s).has(:welcomed(b, 2, false)) == is_read
}

test "a node starts again though the whole cluster was down" (seed: u64) {
  expect play(["at 1s crash *", "at 1m start a", "run 6m"], seed).removals()
    == [(0, 1), (0, 2), (0, 3), (0, 4)]
}

test "in any order of lines, each life begins and ends as in the plain model" (plan: Rehearsal) {
  var timeline = quiet_cluster(plan.script(), 1).timeline
  for second in 0..=121 {
    timeline.advance(1s * second)
    for id in five_ids {
      lives = plan.lives(id, 1s * second)
      expect timeline.life(id) == lives.size
      for index, life in lives {
        expect timeline.condition_in(id, u32(index + 1))
          == (life.end else timeline.machine_condition(id))
      }
    }
  }
}

test "through any restarts, no node goes back to an earlier life, or drops one that didn't leave" (
  plan: Rehearsal,
  seed: u64,
) {
  // The latest life of each peer that each life of a node has heard of.
  var latest = Map<(NodeId, Int, NodeId), Int>()
  for Entry { at, node, event } in play([plan.script()], seed).entries {
    expect plan.is_up(node, at)
    (subject, life) = match event {
      :suspected(id, rank, _) | :removed(id, rank, _) => (id, rank.life)
      :welcomed(id, number, _) | :dropped(id, number) => (id, number)
      :health_changed(_, _) | :refuted(_) | :cleared(_, _) | :restored(_, _) => continue
    }

    lives = plan.lives(subject, at)
    key = (node, plan.lives(node, at).size, subject)
    expect (latest.get(key) else 1) <= life <= lives.size
    latest[key] = life
    if event is :dropped(_, _) {
      expect lives[life - 1].end is some(:left(left_at)) and not plan.is_stalled(subject, left_at)
    }
  }
}

// `play_for` runs this plan for a given time.
fn Rehearsal.expect_to_settle(self, play_for: fn(Duration) -> Run) {
  up = five_ids.filter(id => @is_up(id, 2m))

  // The longer run leaves time for the longest possible wait.
  (soon, later) = (play_for(4m), play_for(30m))
  for me in up {
    for id in five_ids {
      peers = [soon, later].map(outcome => outcome.endings[Int(me)].node.roster.peer(id))
      if up.has(id) {
        expect peers.all(peer => peer.standing is :trusted)
      } else {
        expect peers[1].standing is :removed(_) | :dropped
      }
    }
  }
}

test "after any restarts, those that are up trust each other, and remove or drop the rest" (
  plan: Rehearsal,
  seed: u64,
) {
  plan.expect_to_settle(length => play([plan.script(length)], seed))
}

test "through any restarts, a node's last life has all its events, and just its own stretches" (
  plan: Rehearsal,
  lag: Second,
  seed: u64,
) {
  var outcome = play([plan.script(5m), "at 0s slow e by {lag}s for 1h"], seed)
  lives = five_ids.map(id => plan.lives(id, 2m))
  outcome.entries.retain(entry => lives[Int(entry.node)].all(life => life.from <= entry.at))
  outcome.expect_stretched_waits()

  var followers = List.filled(5, Follower {})
  for entry in outcome.entries { followers[Int(entry.node)].follow(entry.event) }
  for index, ending in outcome.endings { followers[index].expect_same_as(ending.node) }
}

test "leaves and starts at one moment act in the nodes' order, however they're written" (
  seed: u64,
) {
  in_order = ["at 5s leave a,b,d", "at 5s start a,b", "at 5s slow a by 1s for 1s", "run 1m"]
  mixed = [
    "at 5s slow a by 1s for 1s",
    "at 5s start b,a",
    "at 5s leave d,b",
    "at 5s leave a",
    "run 1m",
  ]
  entries = play(in_order, seed).entries
  expect entries.size > 0 and entries == play(mixed, seed).entries
}

test "at any size, and despite an overloaded machine, a rolling deploy costs no healthy node" (
  overload: Overload,
  downtime: DeploySeconds,
  seed: u64,
) {
  deploy = Deploy { pace: 12, downtime }.faults(overload.size, from: 0s, rounds: 1)
  outcome = play_script(overload.script(deploy), seed)
  expect outcome.removals_among_the_healthy(overload.machine()).is_empty() and outcome.is_whole()
}

test "with any timeouts and restarts, those that are up trust each other, and remove or drop the rest" (
  tuning: Tuning,
  plan: Rehearsal,
  seed: u64,
) {
  plan.expect_to_settle(length => play([plan.script(length), tuning.lines()], seed))
}

// Whether the goodbye's subject is back. One that's still within its usual latency doesn't count,
// as no overload has held it up.
fn Timeline.is_stale(self, goodbye: Rumor, now: Duration) -> Bool {
  @condition(goodbye.subject) is not :left(_)
    and @condition_in(goodbye.subject, goodbye.rank.life) is :left(at)
    and now > at + 10ms
}

test "however one machine is overloaded, no healthy node drops a healthy one that was already back" (
  overload: Overload,
  lag: Second,
  deploy: Deploy,
  tuning: Tuning?,
  seed: u64,
) {
  // A long lag keeps goodbyes going round after their leavers are back.
  lagging = Fault { at: 0s, effect: :spell(:slow(just(overload.machine()), 1s * lag), 1h) }
  faults = [lagging] + deploy.faults(overload.size, from: 10s, rounds: 2)
  plan = overload.script(faults, overload_length + 1m, tuning?.timeouts() else usual_timeouts)

  // For each life of a hearer and of a leaver, whether the goodbye was stale when it first arrived.
  var was_stale = Map<(NodeId, Int, NodeId, Int), Bool>(), cluster = Cluster(plan, seed)
  while cluster.next_before(plan.length) is some(next) {
    (hearer, life) = (next.machine, cluster.timeline.life(next.machine))
    if next.packet is some(packet) {
      for goodbye in packet.rumors.filter(rumor => rumor.rank.is_goodbye) {
        key = (hearer, life, goodbye.subject, goodbye.rank.life)
        if not was_stale.has(key) { was_stale[key] = cluster.timeline.is_stale(goodbye, next.at) }
      }
    }

    for event in cluster.handle(next) {
      :dropped(leaver, left_in) = event else continue
      expect [hearer, leaver].has(overload.machine())
        or not was_stale[(hearer, life, leaver, left_in)]
    }
  }
}

test "whichever links stay broken, one helper that reaches everyone brings restarted nodes back" (
  plan: Rehearsal,
  stopped: Name,
  cut_off: Name,
  links: BrokenLinks,
  seed: u64,
) {
  // Everyone is up at 2m, and one node misses all the gossip about that.
  var text = "at 90s {each("leave", "crash")} {stopped.name}\nat 2m start *"
  text += "\nat 2m lose 100% from * to {cut_off.name} for 30s"

  for ending in play([plan.script(13m), text, links.lines()], seed).endings {
    expect five_ids.all(id => not ending.node.roster.peer(id).is_gone())
  }
}

// How a report's parentheses start for a node in this condition, and its place in the summary.
table verdict(condition: Condition) -> (Str, Int) {
  :crashed(_) => ("crashed", 0)
  :left(_)    => ("left", 0)
  :stalled(_) => ("stalled", 1)
  :slow       => ("slow", 1)
  :running    => ("running", 2)
}

test "through any restarts, a removal is judged by the peer's life when the suspicion began" (
  plan: Rehearsal,
  deaf: Name,
  seed: u64,
) {
  // A node that hears nothing suspects lives that it has never heard of.
  script = five_nodes(["at 0s lose 100% from * to {deaf.name} for 1h", plan.script(6m)])
  var report = Report(script.names, is_tracing: false), counts = [0; 3]
  _ = run(script, seed, (entry, timeline) => {
    printed = report.record(entry, timeline)
    :removed(id, _, suspicion) = entry.event else return
    life = plan.lives(id, entry.at)[plan.lives(id, suspicion.since()).size - 1]
    condition = life.end else timeline.machine_condition(id)
    (word, place) = verdict(condition)
    when = if condition is :crashed(at) | :left(at) { " at {at.seconds()}.000s" } else { "" }
    expect printed.contains(" removes {script.names[Int(id)]} ({word}{when})\n")
    counts[place] += 1
  })

  expect report.summary(6m, []).ends_with(
    ": {counts[0]} of crashed nodes, {counts[1]} of stalled or slow ones, {counts[2]} of running ones\n"
  )
}
