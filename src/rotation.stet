// Chooses whom a node contacts. Targets come in laps, each a fresh shuffle of all the peers, so
// that no peer goes unprobed for long and the nodes don't all pick the same one.
import random
import ./roster { Roster }
import ./rumor { NodeId }

const helpers_per_probe = 3

pub type Rotation { cluster_size: Size, rng: random.Rng, lap: List<NodeId> = [] }

pub fn Rotation.new(cluster_size: Size, rng: random.Rng) -> Rotation {
  Rotation { cluster_size, rng }
}

// Returns none if every peer has been removed or dropped.
pub fn Rotation.next_target(edit self, roster: Roster) -> NodeId? {
  while @lap.pop() is some(id) {
    if not roster.peer(id).is_gone() { return id }
  }

  @lap = @others(roster).filter(id => not roster.peer(id).is_gone())
  @lap.shrink_to_fit()
  @rng.shuffle(edit @lap)
  @lap.pop()
}

// Between laps, picks one removed or dropped peer to try again. Without that, two sides of a split
// that had removed each other would never speak again.
pub fn Rotation.peer_to_revisit(edit self, roster: Roster) -> NodeId? {
  if @lap.any(id => not roster.peer(id).is_gone()) { return none }
  @rng.choice(@others(roster).filter(id => roster.peer(id).is_gone()))
}

// Only trusted peers are asked, since a silent helper counts against the asker's own health.
pub fn Rotation.helpers(edit self, target: NodeId, roster: Roster) -> List<NodeId> {
  trusted = @others(roster).filter(id => id != target and roster.peer(id).standing is :trusted)
  @rng.sample(trusted, min(helpers_per_probe, trusted.size))
}

// Every node but this one, whatever its standing.
pub fn Rotation.others(self, roster: Roster) -> List<NodeId> {
  List.filled_by(@cluster_size, index => NodeId(index)).filter(id => id != roster.me)
}
