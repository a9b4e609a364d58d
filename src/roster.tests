import ./rumor { Accuser, Counter }
import ./peer

const me = NodeId(0)
const other = NodeId(1)

fn accusation(counter: Counter, accuser: Size, subject: NodeId = other) -> Rumor {
  Rumor { subject, rank: Rank { counter }, accuser: Accuser { id: NodeId(accuser), health: 8 } }
}

fn refutation(counter: Counter) -> Rumor { Rumor { subject: other, rank: Rank { counter } } }

fn Roster.told(edit self, rumor: Rumor, now: Duration = 0s) -> ignorable List<Event> {
  var events = List<Event>()
  @hear(rumor, NodeId(9), health: 8, now, edit events)
  events
}

fn Roster.reach(edit self, now: Duration) -> ignorable List<Event> {
  var events = List<Event>()
  @remove_overdue(now, edit events)
  events
}

test "a suspect is removed at its deadline, once, with the evidence" {
  var roster = Roster(me, 5s)
  roster.told(accusation(0, 2), 10s)
  roster.told(accusation(0, 3), 11s)
  expect roster.told(accusation(0, 2), 12s).is_empty()
  expect roster.next_deadline() == 30s
  expect roster.reach(30s - 1us).is_empty()
  expect roster.reach(30s) is [:removed(id, Rank { counter: 0, .. }, suspicion)]
    and id == other
    and suspicion.evidence.map(each => Int(each.accuser.id)) == [2, 3]
  expect roster.has_removed(other) and roster.next_deadline() is none
  expect roster.reach(1h).is_empty()
}

test "only a higher counter cancels a suspicion, and the old accusation can't bring it back" {
  var roster = Roster(me, 5s)
  roster.told(accusation(3, 2))
  expect roster.told(refutation(each(2, 3))).is_empty()
  expect roster.told(refutation(4)) == [:cleared(other, 4)]
  expect roster.told(accusation(3, 5)).is_empty()
  expect roster.peer(other) == peer.Peer { rank: Rank { counter: 4 } }
    and roster.reach(1h).is_empty()
}

test "a refutation that overtakes its accusation still cancels it" {
  var roster = Roster(me, 5s)
  roster.told(refutation(1))
  expect roster.told(accusation(0, 2)).is_empty() and roster.next_deadline() is none
}

test "an accusation at a higher counter starts over, without the old accusers" {
  var roster = Roster(me, 5s)
  for accuser in 2..6 { roster.told(accusation(0, accuser)) }
  expect roster.next_deadline() == 5s
  expect roster.told(accusation(1, 2), 4s)
    is [:cleared(_, 1), :suspected(_, Rank { counter: 1, .. }, _)]
  expect roster.next_deadline() == 44s
}

test "a higher counter brings back a removed peer" {
  var roster = Roster(me, 5s)
  roster.told(accusation(0, 2))
  roster.reach(1h)
  expect roster.told(refutation(0)).is_empty() and roster.told(accusation(0, 3)).is_empty()
  expect roster.told(refutation(1)) == [:restored(other, 1)] and not roster.has_removed(other)
}

test "a node raises its own counter once for each counter that it's accused at" {
  var roster = Roster(me, 5s)
  expect roster.told(accusation(0, 2, me)) == [:refuted(1)]
  expect roster.told(accusation(0, 3, me)).is_empty()
  expect roster.told(Rumor { subject: me, rank: Rank { counter: 1 } }).is_empty()
  expect roster.told(accusation(1, 3, me)) == [:refuted(2)]
  expect roster.next_deadline() is none
}

// Has the peer accused and removed, and then restores it at this time.
fn Roster.restore(edit self, now: Duration) {
  counter = @peer(other).rank.counter
  for accuser in 2..6 { @told(accusation(counter, accuser), now - 10s) }
  @reach(now)
  expect @told(refutation(counter + 1), now) == [:restored(other, counter + 1)]
}

test "each restore that's less than ten minutes old doubles the wait, up to three" {
  (now, wait) =
    each((5m, 64s), (12m - 1us, 64s), (12m, 32s), (13m, 16s), (14m - 1us, 16s), (14m, 8s))
  var roster = Roster(me, 1s)
  for minute in 1..=4 { roster.restore(1m * minute) }
  roster.told(accusation(4, 2), now)
  expect roster.next_deadline() == now + wait
}

test "a restore by the accusation itself counts, and still does once it has grown old" {
  var roster = Roster(me, 5m)
  roster.told(accusation(0, 2))
  roster.reach(1h)
  expect roster.told(accusation(7, 2), 1h)
    is [:restored(_, 7), :suspected(_, Rank { counter: 7, .. }, _)]
  expect roster.next_deadline() == 1h + 80m
  roster.told(accusation(7, 3), 1h + 11m)
  expect roster.next_deadline() == 1h + 40m
}

test "a cleared suspicion neither counts as a restore nor wipes one out" {
  var roster = Roster(me, 1s)
  roster.restore(1m)
  for counter in 1..=3 { roster.told(accusation(counter, 2), 2m) }
  expect roster.next_deadline() == 2m + 16s
}

test "one peer's restore gives another no longer" {
  var roster = Roster(me, 1s)
  roster.restore(1m)
  roster.told(accusation(1, 2, NodeId(3)), 2m)
  expect roster.next_deadline() == 2m + 8s
}

type Few = Int where 0 <= it <= 2
type Witness = Int where 2 <= it <= 7

test "in any order, the accusers that count are the distinct ones at the highest counter" (
  heard: List<(Few, Witness?)>,
) {
  var roster = Roster(me, 1s)
  for (counter, accuser) in heard {
    roster.told(if accuser is some(id) { accusation(counter, id) } else { refutation(counter) })
  }

  highest = heard.map(each => each.0).max() else 0
  accusers = Set.of(heard.filter_map(each => if each.0 == highest { each.1 } else { none }))
  deadlines: List<Duration?> = [none, 8s, 4s, 2s, 1s, 1s, 1s]
  expect roster.peer(other).rank.counter == highest
  expect roster.next_deadline() == deadlines[accusers.size]
}

fn Rumor.in_life(self, life: Life) -> Rumor { Rumor { ..self, rank: Rank { ..@rank, life } } }

test "a later life cancels a suspicion at any counter, and the earlier life is then ignored" {
  var roster = Roster(me, 5s)
  roster.told(accusation(7, 2))
  expect roster.told(refutation(0).in_life(2)) == [:welcomed(other, 2, false)]
  expect roster.told(accusation(each(0, 7, 99), 3)).is_empty()
  expect roster.peer(other) == peer.Peer { rank: Rank { life: 2 } }
}

test "a welcome neither counts as a restore nor wipes one out" {
  var roster = Roster(me, 1s)
  roster.restore(1m)
  roster.told(accusation(1, 2), 1m)
  roster.reach(2m)
  expect roster.told(accusation(each(0, 5), 2).in_life(3), 2m)
    is [:welcomed(_, 3, true), :suspected(_, _, _)]
  expect roster.next_deadline() == 2m + 16s
}

test "a node refutes only the accusations against its present life" {
  var roster = Roster(me, 5s, life: 2)
  expect roster.told(accusation(each(0, 5), 2, me)).is_empty()
  expect roster.told(accusation(0, 2, me).in_life(2)) == [:refuted(1)]
}

fn goodbye(life: Life) -> Rumor {
  Rumor { subject: other, rank: Rank { life, is_goodbye: true } }
}

test "a goodbye replaces a suspicion or a removal, and only a later life undoes it" {
  life: Life = each(1, 3)
  var roster = Roster(me, 1s)
  roster.told(accusation(7, 2))
  roster.reach(each(0s, 1m))
  expect roster.told(goodbye(life), 1m) == [:dropped(other, life)]
  for rumor in [goodbye(life), refutation(99).in_life(life), accusation(99, 3).in_life(life)] {
    expect roster.told(rumor, 1m).is_empty()
  }

  expect roster.reach(2m).is_empty() and roster.peer(other).standing is :dropped
  expect roster.told(refutation(0).in_life(4), 2m) == [:welcomed(other, 4, true)]
  expect roster.told(goodbye(life), 2m).is_empty()

  // Neither the drop nor the welcome was a restore.
  roster.told(accusation(0, 2).in_life(4), 2m)
  expect roster.next_deadline() == 2m + 8s
}

test "a later life's goodbye is reported, though the peer was already dropped" {
  var roster = Roster(me, 1s)
  for life in [Life(1), Life(2)] { expect roster.told(goodbye(life)) == [:dropped(other, life)] }
}

test "a node ignores its own earlier goodbye" {
  var roster = Roster(me, 1s, life: 2)
  expect roster.told(Rumor { ..goodbye(1), subject: me }).is_empty()
  expect roster == Roster(me, 1s, life: 2)
}
