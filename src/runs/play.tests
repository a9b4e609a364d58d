// Helpers for the tests in this folder, which check the nodes' rules on whole runs of a cluster.
import ../cluster { Ending, Entry, run }
import ../roster { Roster }
import ../rumor { NodeId }
import ../script { Script, parse }

pub data Run { entries: List<Entry>, endings: List<Ending> }

pub fn play_script(script: Script, seed: u64) -> Run {
  var entries = List<Entry>()
  endings = run(script, seed, (entry, _) => entries.push(entry))
  Run { entries, endings }
}

// A script of the nodes a to e, which have the ids 0 to 4.
pub fn five_nodes(lines: [Str]) -> Script { parse("nodes a b c d e\n" + lines.join("\n")) }

pub fn play(lines: [Str], seed: u64) -> Run { play_script(five_nodes(lines), seed) }

// Who removed whom, sorted.
pub fn Run.removals(self) -> List<(Int, Int)> {
  @entries
    .filter_map(entry => {
      if entry.event is :removed(subject, _, _) { (Int(entry.node), Int(subject)) } else { none }
    })
    .sorted()
}

pub fn Run.is_whole(self) -> Bool {
  @endings.all(ending => {
    roster = ending.node.roster
    roster.heard_of().all(id => roster.peer(id).standing is :trusted)
  })
}

// `play_for` runs the same faults for a given time. By `length` no survivor may be removed, and
// only a stretched wait excuses a crashed node that isn't, until its deadline.
pub fn expect_just_removed(crashed: Set<NodeId>, length: Duration, play_for: fn(Duration) -> Run) {
  var outcome = play_for(length), deadlines = List<Duration>()
  for roster in outcome.survivors(crashed) {
    for id in roster.heard_of() {
      expect crashed.has(id) or not roster.has_removed(id)
      if crashed.has(id) and roster.peer(id).standing is :suspected(suspicion) {
        expect suspicion.stretch.factor() > 1
        deadlines.push(suspicion.deadline())
      }
    }
  }

  if deadlines.max() is some(last) { outcome = play_for(last + 1ms) }
  ids = outcome.endings.map(ending => ending.node.roster.me)
  for roster in outcome.survivors(crashed) {
    expect Set.of(ids.filter(id => roster.has_removed(id))) == crashed
  }
}

fn Run.survivors(self, crashed: Set<NodeId>) -> List<Roster> {
  @endings.map(ending => ending.node.roster).filter(roster => not crashed.has(roster.me))
}
