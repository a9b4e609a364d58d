import ./event { Event }
import ./rumor { Accuser, Rank }

const me = NodeId(0)
const peer = NodeId(1)
const other = NodeId(2)
const own_counter = Rumor { subject: me, rank: Rank { counter: 0 } }

const accusation = Rumor {
  subject: peer,
  rank: Rank { counter: 0 },
  accuser: Accuser { id: other, health: 7 },
}

const refutation = Rumor { subject: peer, rank: Rank { counter: 1 } }

type Teller {
  roster: Roster = Roster(me, 1s),
  gossip: Gossip = Gossip(2),
  events: List<Event> = [],
}

fn Teller.hear(edit self, rumor: Rumor) {
  known = @roster.hear(rumor, other, health: 8, 0s, edit @events) else return
  @gossip.notice(rumor, known)
}

fn Teller.tell(edit self, receiver: NodeId) -> List<Rumor> { @gossip.rumors_for(receiver, @roster) }

test "an accusation is repeated while it's open, and afterward only to the accused" {
  var teller = Teller {}
  teller.hear(accusation)
  for _ in 0..10 { expect teller.tell(other) == [own_counter, accusation] }

  teller.roster.remove_overdue(1h, edit teller.events)
  expect teller.tell(other) == [own_counter]
  expect teller.tell(peer) == [own_counter, accusation]
}

test "a refutation is told a few times, and again whenever the old accusation turns up" {
  var teller = Teller {}
  teller.hear(accusation)
  for rumor in [refutation, accusation] {
    teller.hear(rumor)
    for _ in 0..2 { expect teller.tell(other) == [own_counter, refutation] }
    teller.hear(refutation)
    expect teller.tell(other) == [own_counter]
  }
}

test "a node's own refutation rides on every packet" {
  var teller = Teller {}
  teller.hear(Rumor { ..accusation, subject: me })
  for _ in 0..10 {
    expect teller.tell(other) == [Rumor { subject: me, rank: Rank { counter: 1 } }]
  }
}

test "a later life or a goodbye is retold as a refutation is" {
  news = Rumor { subject: peer, rank: each(Rank { life: 2 }, Rank { is_goodbye: true }) }
  outdated = Rumor { ..accusation, rank: Rank { counter: 5 } }
  var teller = Teller {}
  for rumor in [news, outdated] {
    teller.hear(rumor)
    for _ in 0..2 { expect teller.tell(other) == [own_counter, news] }
    teller.hear(each(news, refutation))
    expect teller.tell(other) == [own_counter]
  }
}
