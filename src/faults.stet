// The troubles that a script causes, and which of them are in force as time passes.
import ./rumor { Life, NodeId }

pub type Group = everyone | only(Set<NodeId>)

pub fn Group.has(self, id: NodeId) -> Bool {
  match self {
    :everyone => true
    :only(ids) => ids.has(id)
  }
}

fn Group.members(self, cluster_size: Size) -> List<NodeId> {
  match self {
    :everyone => List.filled_by(cluster_size, index => NodeId(index))
    :only(ids) => ids.keys()
  }
}

pub type Percent = Int where 0 <= it <= 100

pub type Trouble =
  | crash(Group)
  | leave(Group)
  | start(Group)
  | stall(Group, until: Duration)
  | slow(Group, lag: Duration, until: Duration)
  | lose(Percent, from: Group, to: Group, until: Duration)

// A fault is in force from `start` up to, but not including, its `until`.
pub data Fault { start: Duration, trouble: Trouble }

// What's really so of a node, which none of its peers can see.
pub type Condition =
  | crashed(at: Duration)
  | left(at: Duration)
  | stalled(until: Duration)
  | slow
  | running

// When each of a node's lives began, and how it ended. So `ends` is one short while the node is up.
type History { starts: List<Duration> = [0s], ends: List<Condition> = [] }

fn History.is_up(self) -> Bool { @ends.size < @starts.size }

pub type Action = leave | start

// A leave or a start that took effect, which the driver has to carry out. A crash needs nothing
// done.
pub data Change { at: Duration, action: Action, node: NodeId }

// The order in which troubles begin at any one moment.
table turn(trouble: Trouble) -> Int {
  :leave(_) => 1
  :start(_) => 2
  else      => 0
}

pub type Timeline {
  upcoming: List<Fault>,     // The next to start is last.
  active: List<Fault> = [],  // These are in the order that they started.
  histories: List<History>,
}

pub fn Timeline.new(faults: [Fault], cluster_size: Size) -> Timeline {
  in_order = faults.sorted_by(fault => (fault.start, turn(fault.trouble)))
  Timeline { upcoming: in_order.reversed(), histories: List.filled(cluster_size, History {}) }
}

pub fn Timeline.next_fault_at(self) -> Duration? { @upcoming.last()?.start }

// Returns the changes since the last call, in the order that they act.
pub fn Timeline.advance(edit self, now: Duration) -> ignorable List<Change> {
  var changes = List<Change>()
  while @next_fault_at() is some(at) and at <= now and @upcoming.pop() is some(fault) {
    @begin(fault, edit changes)
  }

  @active.retain(fault => match fault.trouble {
    :crash(_) | :leave(_) | :start(_) => false
    :stall(_, until) | :slow(_, _, until) | :lose(_, _, _, until) => now < until
  })

  changes.sort_by(change => (change.at, change.action is :start, change.node))
  changes
}

fn Timeline.begin(edit self, take fault: Fault, edit changes: List<Change>) {
  at = fault.start
  match fault.trouble {
    :crash(group) => for node in group.members(@histories.size) {
      edit history = @histories[Int(node)]
      if history.is_up() { history.ends.push(:crashed(at)) }
    }
    :leave(group) => for node in group.members(@histories.size) {
      edit history = @histories[Int(node)]
      if not history.is_up() { continue }
      history.ends.push(:left(at))
      changes.push(Change { at, action: :leave, node })
    }
    :start(group) => for node in group.members(@histories.size) {
      edit history = @histories[Int(node)]
      if history.is_up() { continue }
      history.starts.push(at)
      changes.push(Change { at, action: :start, node })
    }
    :stall(_, _) | :slow(_, _, _) | :lose(_, _, _, _) => @active.push(fault)
  }
}

// The life that a node is in, or its last one if it's down.
pub fn Timeline.life(self, id: NodeId) -> Life { Life(@histories[Int(id)].starts.size) }

// The latest life that had begun by then, including at that very moment.
pub fn Timeline.life_at(self, id: NodeId, time: Duration) -> Life {
  Life(@histories[Int(id)].starts.partition_point(start => start <= time))
}

pub fn Timeline.condition(self, id: NodeId) -> Condition { @condition_in(id, @life(id)) }

// How that life ended, or how it's going if it hasn't.
pub fn Timeline.condition_in(self, id: NodeId, life: Life) -> Condition {
  @histories[Int(id)].ends.get(life - 1) else @machine_condition(id)
}

// Gives the worst that applies to the machine, whether or not its node is up. Another stall may
// still be in force when this one ends.
pub fn Timeline.machine_condition(self, id: NodeId) -> Condition {
  var worst = Condition.running
  for fault in @active {
    match fault.trouble {
      :stall(group, until) => if group.has(id) { worst = :stalled(until) }
      :slow(group, lag, _) => if group.has(id) and lag > 0s and worst is :running { worst = :slow }
      :crash(_) | :leave(_) | :start(_) | :lose(_, _, _, _) => {}
    }
  }

  worst
}

// How much this node delays each packet that it sends or receives.
pub fn Timeline.lag(self, id: NodeId) -> Duration {
  var total = 0s
  for fault in @active {
    if fault.trouble is :slow(group, lag, _) and group.has(id) { total += lag }
  }

  total
}

// Each of these is a separate chance to lose the packet.
pub fn Timeline.losses(self, sender: NodeId, receiver: NodeId) -> List<Percent> {
  @active.filter_map(fault => match fault.trouble {
    :lose(percent, from, to, _) if from.has(sender) and to.has(receiver) => percent
    else => none
  })
}
