// Runs a script's nodes on a simulated network. Time jumps from one happening to the next, and all
// chance comes from the seed.
import random
import ./event { Event }
import ./faults { Condition, Timeline }
import ./node { Node, Outbox }
import ./packet { Packet }
import ./rumor { NodeId }
import ./script { Script }
import ./timeouts { Timeouts }

const shortest_latency_ms = 1
const longest_latency_ms = 10

// An event, with where and when it happened.
pub data Entry { at: Duration, node: NodeId, event: Event }

// A node as the run left it.
pub data Ending { node: Node, condition: Condition }

type Machine {
  node: Node,
  inbox: List<Packet> = [],  // Packets wait here during a stall.
  alarm: Duration? = none,   // Any other alarm that's still queued for this machine is out of date.
}

// A packet's arrival at a machine, or its alarm if there's no packet. `order` breaks ties.
data Happening { at: Duration, order: Int, machine: NodeId, packet: Packet? }

// At any one moment the packets come first, as they may hold what an alarm would give up on.
fn is_earlier(a: Happening, b: Happening) -> Bool {
  (a.at, a.packet is none, a.order) < (b.at, b.packet is none, b.order)
}

type Cluster {
  machines: List<Machine>,
  timeline: Timeline,
  seed: u64,
  timeouts: Timeouts,
  rng: random.Rng,
  queue: Heap<Happening> = Heap(),
  scheduled: Int = 0,
}

// Passes each event to `observe` in order of time, with the faults that were then in force.
pub fn run<E>(script: Script, seed: u64, observe: fn(Entry, Timeline) fails E) -> List<Ending> {
  var cluster = Cluster(script, seed)
  while cluster.next_before(script.length) is some(next) {
    for event in cluster.handle(next) {
      observe(Entry { at: next.at, node: next.machine, event }, cluster.timeline)
    }
  }

  cluster.timeline.advance(script.length - 1us)
  cluster.machines.map(machine => Ending {
    node: machine.node,
    condition: cluster.timeline.condition(machine.node.roster.me),
  })
}

fn Cluster.new(script: Script, seed: u64) -> Cluster {
  size = script.names.size
  var cluster = Cluster {
    machines: List.filled_by(size, index => Machine {
      node: Node(NodeId(index), size, seed, script.timeouts),
    }),
    timeline: Timeline(script.faults, size),
    seed,
    timeouts: script.timeouts,
    rng: random.stream(seed, size),  // The nodes use the streams below this one.
  }

  for index in 0..size {
    cluster.set_alarm(NodeId(index), cluster.machines[index].node.wake_at)
  }

  cluster
}

// Takes the next happening off the queue, once every fault up to that moment has begun. Each begins
// at its own time, since it may queue something earlier.
fn Cluster.next_before(edit self, end: Duration) -> Happening? {
  while @timeline.next_fault_at() is some(at) and at < end and at <= (@queue.peek()?.at else end) {
    @advance(at)
  }

  if (try @queue.peek()).at < end { @queue.pop(is_earlier) } else { none }
}

fn Cluster.advance(edit self, now: Duration) {
  for change in @timeline.advance(now) {
    match change.action {
      :crash => {}  // A machine that's down is ignored, so there's nothing to do.
      :leave => @leave(change.node, change.at)
      :start => @start(change.node, change.at)
    }
  }
}

fn Cluster.leave(edit self, id: NodeId, now: Duration) {
  if @timeline.machine_condition(id) is :stalled(_) { return }
  var out = Outbox {}
  @machines[Int(id)].node.leave(edit out)
  for sent in take out.packets { @transmit(sent, now) }
}

fn Cluster.start(edit self, id: NodeId, now: Duration) {
  node = Node(id, @machines.size, @seed, @timeouts, @timeline.life(id), now)
  wake_at = node.wake_at
  @machines[Int(id)] = Machine { node }
  @set_alarm(id, wake_at)
}

fn Cluster.handle(edit self, take happening: Happening) -> List<Event> {
  Happening { at: now, machine: id, packet, .. } = take happening

  // `next_before` has begun every fault up to now, but it doesn't stop where a spell ends.
  @timeline.end_spells(now)

  edit machine = @machines[Int(id)]
  is_alarm = packet is none
  if is_alarm and machine.alarm != now { return [] }

  condition = @timeline.condition(id)
  if condition is :crashed(_) | :left(_) { return [] }
  if packet is some(arrived) { machine.inbox.push(arrived) }
  if condition is :stalled(until) {
    @set_alarm(id, until)
    return []
  }

  var out = Outbox {}
  for waiting in machine.inbox { machine.node.receive(waiting, now, edit out) }
  machine.inbox.clear()
  if is_alarm and machine.node.wake_at <= now { machine.node.tick(now, edit out) }

  @set_alarm(id, machine.node.wake_at)
  for sent in take out.packets { @transmit(sent, now) }
  out.events
}

fn Cluster.transmit(edit self, take packet: Packet, now: Duration) {
  for percent in @timeline.losses(packet.from, packet.to) {
    if @rng.below(100) < percent { return }
  }

  latency = 1ms * @rng.between(shortest_latency_ms, longest_latency_ms)
  lag = @timeline.lag(packet.from) + @timeline.lag(packet.to)
  @schedule(now + latency + lag, packet.to, packet)
}

fn Cluster.set_alarm(edit self, id: NodeId, at: Duration) {
  if @machines[Int(id)].alarm == at { return }
  @machines[Int(id)].alarm = at
  @schedule(at, id, none)
}

fn Cluster.schedule(edit self, at: Duration, machine: NodeId, take packet: Packet?) {
  @scheduled += 1
  @queue.push(Happening { at, order: @scheduled, machine, packet }, is_earlier)
}
