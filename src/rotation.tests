import ./event { Event }
import ./rumor { Accuser, Rank, Rumor }

fn Roster.suspect(edit self, id: NodeId) {
  var events = List<Event>()
  accuser = Accuser { id: @me, health: 8 }
  @hear(Rumor { subject: id, rank: Rank {}, accuser }, @me, 8, 1m, edit events)
}

// Any other suspect is removed too.
fn Roster.remove(edit self, id: NodeId) {
  var events = List<Event>()
  @suspect(id)
  @remove_overdue(2m, edit events)
}

// Node 0's roster, in which node 1 is removed and node 2 is suspected.
fn troubled_roster() -> Roster {
  var roster = Roster(NodeId(0), 1s)
  roster.remove(NodeId(1))
  roster.suspect(NodeId(2))
  roster
}

test "each lap probes every peer that isn't removed, once" (seed: u32) {
  roster = troubled_roster()
  var rotation = Rotation(6, random.new(seed))
  for _ in 0..3 {
    lap = List.filled_by(4, _ => Int(rotation.next_target(roster) else panic("peers are left")))
    expect lap.sorted() == [2, 3, 4, 5]
  }
}

test "a node with no peers left has no target" {
  var rotation = Rotation(each(1, 2), random.new(1))
  expect rotation.next_target(troubled_roster()) is none
}

test "the helpers are up to three trusted peers, other than the target" (seed: u32) {
  size = each(4, 6, 12)
  var rotation = Rotation(size, random.new(seed))
  helpers = rotation.helpers(NodeId(3), troubled_roster())
  expect helpers.size == min(size - 4, 3) and Set.of(helpers).size == helpers.size
  expect helpers.all(id => 4 <= Int(id) < size)
}

test "a peer that's removed during a lap isn't probed in it" (seed: u32) {
  var roster = Roster(NodeId(0), 1s), rotation = Rotation(4, random.new(seed))
  first = rotation.next_target(roster) else panic("peers are left")
  [gone, last] =
    [NodeId(1), NodeId(2), NodeId(3)].filter(id => id != first) else panic("two are left")
  roster.remove(gone)
  expect rotation.next_target(roster) == last
}

test "a removed peer is revisited only between laps, and each gets its turn" {
  var roster = Roster(NodeId(0), 1s), rotation = Rotation(6, random.new(1)), revisited = Set<Int>()
  for id in [1, 2, 3] { roster.remove(NodeId(id)) }
  for probe in 0..100 {
    peer = rotation.peer_to_revisit(roster)
    expect (peer is not none) == (probe % 2 == 0)
    if peer is some(id) { revisited.add(Int(id)) }
    _ = rotation.next_target(roster)
  }

  expect revisited == Set.of([1, 2, 3])
}

test "a lap whose last peer is removed before its turn still ends in a revisit" {
  var roster = Roster(NodeId(0), 1s), rotation = Rotation(3, random.new(1))
  last = NodeId(if rotation.next_target(roster) == NodeId(1) { 2 } else { 1 })
  roster.remove(last)
  expect rotation.peer_to_revisit(roster) == last
}

type PeerNumber = Int where 1 <= it <= 5

test "whenever peers are removed, a revisit comes just when all the others have been probed" (
  removals: List<PeerNumber?>,
  seed: u32,
) {
  peers = List.filled_by(5, index => NodeId(index + 1))
  var roster = Roster(NodeId(0), 1s), rotation = Rotation(6, random.new(seed))
  var probed = Set.of(peers)
  for removal in removals {
    if removal is some(number) { roster.remove(NodeId(number)) }
    is_lap_over = peers.all(id => probed.has(id) or roster.has_removed(id))
    if rotation.peer_to_revisit(roster) is some(id) {
      expect is_lap_over and roster.has_removed(id)
    } else {
      expect not (is_lap_over and peers.any(id => roster.has_removed(id)))
    }

    if is_lap_over { probed.clear() }
    if rotation.next_target(roster) is some(id) { probed.add(id) }
  }
}

test "a dropped peer is revisited, but isn't probed or asked to help" (seed: u32) {
  var roster = Roster(NodeId(0), 1s), rotation = Rotation(3, random.new(seed))
  var events = List<Event>()
  goodbye = Rumor { subject: NodeId(1), rank: Rank { is_goodbye: true } }
  roster.hear(goodbye, NodeId(1), 8, 0s, edit events)
  for _ in 0..3 {
    expect rotation.peer_to_revisit(roster) == NodeId(1)
    expect rotation.next_target(roster) == NodeId(2)
    expect rotation.helpers(NodeId(2), roster).is_empty()
  }
}
