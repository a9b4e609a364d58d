// The faults that a script causes, and what's really so of each node as time passes. A fault is
// either a moment, which ends or begins a node's life, or a spell of trouble, which lasts for a
// while.
import ./rumor { Life, NodeId }

pub type Group = everyone | only(Set<NodeId>)

pub fn Group.has(self, id: NodeId) -> Bool {
  match self {
    :everyone => true
    :only(ids) => ids.has(id)
  }
}

fn Group.members(self, cluster_size: Size) -> List<NodeId> {
  match self {
    :everyone => List.filled_by(cluster_size, index => NodeId(index))
    :only(ids) => ids.keys()
  }
}

pub type Percent = Int where 0 <= it <= 100

// At any one moment, these act in the order that they're listed.
pub type Action = crash | leave | start

pub type Trouble = stall(Group) | slow(Group, lag: Duration) | lose(Percent, from: Group, to: Group)

pub type Effect = moment(Action, Group) | spell(Trouble, until: Duration)

// A spell is in force from `at` up to, but not including, its `until`.
pub data Fault { at: Duration, effect: Effect }

// What a moment does to one node.
pub data Change { at: Duration, action: Action, node: NodeId }

data Spell { trouble: Trouble, until: Duration }

// What's really so of a node, which none of its peers can see.
pub type Condition =
  | crashed(at: Duration)
  | left(at: Duration)
  | stalled(until: Duration)
  | slow
  | running

// When each of a node's lives began, and how it ended. So `ends` is one short while the node is up.
type History { starts: List<Duration> = [0s], ends: List<Condition> = [] }

fn History.is_up(self) -> Bool { @ends.size < @starts.size }

// Returns whether the change took effect. Only a node that's down can start, and only one that's up
// can stop.
fn History.apply(edit self, change: Change) -> Bool {
  match change.action {
    :crash if @is_up() => @ends.push(:crashed(change.at))
    :leave if @is_up() => @ends.push(:left(change.at))
    :start if not @is_up() => @starts.push(change.at)
    :crash | :leave | :start => return false
  }

  true
}

pub type Timeline {
  upcoming: List<Fault>,     // The next to begin is last.
  spells: List<Spell> = [],  // Those in force, in the order that they began.
  histories: List<History>,
}

pub fn Timeline.new(faults: [Fault], cluster_size: Size) -> Timeline {
  in_order = faults.sorted_by(fault => fault.at)
  Timeline { upcoming: in_order.reversed(), histories: List.filled(cluster_size, History {}) }
}

pub fn Timeline.next_fault_at(self) -> Duration? { @upcoming.last()?.at }

// Returns the changes that have taken effect since the last call, in the order that they acted.
pub fn Timeline.advance(edit self, now: Duration) -> ignorable List<Change> {
  var changes = List<Change>()
  while @next_fault_at() is some(at) and at <= now and @upcoming.pop() is some(fault) {
    match take fault.effect {
      :moment(action, group) => for node in group.members(@histories.size) {
        changes.push(Change { at, action, node })
      }
      :spell(trouble, until) => @spells.push(Spell { trouble, until })
    }
  }

  @end_spells(now)
  changes.sort_by(change => (change.at, Int(change.action), change.node))
  changes.retain(change => @histories[Int(change.node)].apply(change))
  changes
}

pub fn Timeline.end_spells(edit self, now: Duration) { @spells.retain(spell => now < spell.until) }

// The life that a node is in, or its last one if it's down.
pub fn Timeline.life(self, id: NodeId) -> Life { Life(@histories[Int(id)].starts.size) }

// The latest life that had begun by then, including at that very moment.
pub fn Timeline.life_at(self, id: NodeId, time: Duration) -> Life {
  Life(@histories[Int(id)].starts.partition_point(began => began <= time))
}

pub fn Timeline.condition(self, id: NodeId) -> Condition { @condition_in(id, @life(id)) }

// How that life ended, or how it's going if it hasn't.
pub fn Timeline.condition_in(self, id: NodeId, life: Life) -> Condition {
  @histories[Int(id)].ends.get(life - 1) else @machine_condition(id)
}

// Gives the worst that applies to the machine, whether or not its node is up. Another stall may
// still be in force when this one ends.
pub fn Timeline.machine_condition(self, id: NodeId) -> Condition {
  var worst = Condition.running
  for Spell { trouble, until } in @spells {
    match trouble {
      :stall(group) => if group.has(id) { worst = :stalled(until) }
      :slow(group, lag) => if group.has(id) and lag > 0s and worst is :running { worst = :slow }
      :lose(_, _, _) => {}
    }
  }

  worst
}

// How much this node delays each packet that it sends or receives.
pub fn Timeline.lag(self, id: NodeId) -> Duration {
  var total = 0s
  for spell in @spells {
    if spell.trouble is :slow(group, lag) and group.has(id) { total += lag }
  }

  total
}

// Each of these is a separate chance to lose the packet.
pub fn Timeline.losses(self, sender: NodeId, receiver: NodeId) -> List<Percent> {
  @spells.filter_map(spell => match spell.trouble {
    :lose(percent, from, to) if from.has(sender) and to.has(receiver) => percent
    else => none
  })
}
