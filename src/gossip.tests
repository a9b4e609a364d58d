import ./event { Event }
import ./rumor { Accuser, Rank }

const me = NodeId(0)
const peer = NodeId(1)
const other = NodeId(2)
const own_counter = Rumor { subject: me, rank: Rank { counter: 0 } }

const accusation = Rumor {
  subject: peer,
  rank: Rank { counter: 0 },
  accuser: Accuser { id: other, health: 7 },
}

const refutation = Rumor { subject: peer, rank: Rank { counter: 1 } }

type Teller {
  roster: Roster = Roster(me, 1s),
  gossip: Gossip = Gossip(2),
  events: List<Event> = [],
}

fn Teller.hear(edit self, rumor: Rumor) {
  known = @roster.hear(rumor, other, health: 8, 0s, edit @events) else return
  @gossip.notice(rumor, known)
}

fn Teller.tell(edit self, receiver: NodeId) -> List<Rumor> { @gossip.rumors_for(receiver, @roster) }

test "an accusation is repeated while it's open, and afterward only to the accused" {
  var teller = Teller {}
  teller.hear(accusation)
  for _ in 0..10 { expect teller.tell(other) == [own_counter, accusation] }

  teller.roster.remove_overdue(1h, edit teller.events)
  expect teller.tell(other) == [own_counter]
  expect teller.tell(peer) == [own_counter, accusation]
}

test "a refutation is told a few times, and again whenever the old accusation turns up" {
  var teller = Teller {}
  teller.hear(accusation)
  for rumor in [refutation, accusation] {
    teller.hear(rumor)
    for _ in 0..2 { expect teller.tell(other) == [own_counter, refutation] }
    teller.hear(refutation)
    expect teller.tell(other) == [own_counter]
  }
}

test "a node's own refutation rides on every packet" {
  var teller = Teller {}
  teller.hear(Rumor { ..accusation, subject: me })
  for _ in 0..10 {
    expect teller.tell(other) == [Rumor { subject: me, rank: Rank { counter: 1 } }]
  }
}

test "a later life or a goodbye is retold as a refutation is" {
  news = Rumor { subject: peer, rank: each(Rank { life: 2 }, Rank { is_goodbye: true }) }
  outdated = Rumor { ..accusation, rank: Rank { counter: 5 } }
  var teller = Teller {}
  for rumor in [news, outdated] {
    teller.hear(rumor)
    for _ in 0..2 { expect teller.tell(other) == [own_counter, news] }
    teller.hear(each(news, refutation))
    expect teller.tell(other) == [own_counter]
  }
}

type Subject = Int where 1 <= it <= 5
type Few = Int where 0 <= it <= 2
type Step = hear(Subject, counter: Few, accuser: Few?) | goodbye(Subject) | remove_suspects

test "accusations are told, and suspects removed, in the order that the peers were first heard of" (
  steps: List<Step>,
  destination: Subject,
) {
  var teller = Teller {}
  for step in steps {
    match step {
      :hear(id, counter, by) => teller.hear(Rumor {
        subject: NodeId(id),
        rank: Rank { counter },
        accuser: by.map(number => Accuser { id: NodeId(6 + number), health: 8 }),
      })
      :goodbye(id) => teller.hear(Rumor { subject: NodeId(id), rank: Rank { is_goodbye: true } })
      :remove_suspects => {
        roster = teller.roster
        suspects = roster.heard_of().filter(id => roster.peer(id).standing is :suspected(_))
        var events = List<Event>()
        teller.roster.remove_overdue(1h, edit events)
        expect events.filter_map(event => if event is :removed(id, _, _) { id } else { none })
          == suspects
      }
    }
  }

  var accused = List<NodeId>()
  for id in teller.roster.heard_of() {
    standing = teller.roster.peer(id).standing
    if standing is :suspected(open) { accused.grow_by(open.evidence.size, id) }
    if standing is :removed(_) and id == NodeId(destination) { accused.push(id) }
  }

  told = teller.tell(NodeId(destination)).filter(rumor => rumor.accuser is not none)
  expect told.map(rumor => rumor.subject) == accused
}

test "fresh ranks are told oldest first, and one that rises again keeps its place" {
  raised = [(3, 1), (1, 1), (3, 2)].map(((id, counter)) => Rumor {
    subject: NodeId(id),
    rank: Rank { counter },
  })

  var teller = Teller {}
  for rumor in raised[..2] { teller.hear(rumor) }
  expect teller.tell(other)[1..] == raised[..2]
  teller.hear(raised[2])
  expect teller.tell(other)[1..] == [raised[2], raised[1]]
  expect teller.tell(other)[1..] == [raised[2]]
}
