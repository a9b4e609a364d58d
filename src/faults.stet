// The troubles that a script causes, and which of them are in force as time passes.
import ./rumor { NodeId }

pub type Group = everyone | only(Set<NodeId>)

pub fn Group.has(self, id: NodeId) -> Bool {
  match self {
    :everyone => true
    :only(ids) => ids.has(id)
  }
}

pub type Percent = Int where 0 <= it <= 100

pub type Trouble =
  | crash(Group)
  | stall(Group, until: Duration)
  | slow(Group, lag: Duration, until: Duration)
  | lose(Percent, from: Group, to: Group, until: Duration)

// A fault is in force from `start` up to, but not including, its `until`.
pub data Fault { start: Duration, trouble: Trouble }

// What's really so of a node, which none of its peers can see.
pub type Condition = crashed(at: Duration) | stalled(until: Duration) | slow | running

pub type Timeline {
  upcoming: List<Fault>,     // The next to start is last.
  active: List<Fault> = [],  // These are in the order that they started.
}

pub fn Timeline.new(faults: [Fault]) -> Timeline {
  Timeline { upcoming: faults.sorted_by(fault => fault.start).reversed() }
}

pub fn Timeline.advance(edit self, now: Duration) {
  while @upcoming.last() is some(next) and next.start <= now {
    @active.push(next)
    _ = @upcoming.pop()
  }

  @active.retain(fault => match fault.trouble {
    :crash(_) => true
    :stall(_, until) | :slow(_, _, until) | :lose(_, _, _, until) => now < until
  })
}

// Gives the worst that applies. Another stall may still be in force when this one ends.
pub fn Timeline.condition(self, id: NodeId) -> Condition {
  var worst = Condition.running
  for fault in @active {
    match fault.trouble {
      :crash(group) => if group.has(id) { return :crashed(fault.start) }
      :stall(group, until) => if group.has(id) { worst = :stalled(until) }
      :slow(group, lag, _) => if group.has(id) and lag > 0s and worst is :running { worst = :slow }
      :lose(_, _, _, _) => {}
    }
  }

  worst
}

// How much this node delays each packet that it sends or receives.
pub fn Timeline.lag(self, id: NodeId) -> Duration {
  var total = 0s
  for fault in @active {
    if fault.trouble is :slow(group, lag, _) and group.has(id) { total += lag }
  }

  total
}

// Each of these is a separate chance to lose the packet.
pub fn Timeline.losses(self, sender: NodeId, receiver: NodeId) -> List<Percent> {
  @active.filter_map(fault => match fault.trouble {
    :lose(percent, from, to, _) if from.has(sender) and to.has(receiver) => percent
    else => none
  })
}
