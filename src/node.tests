import sim
import ./timeouts { no_choices }

fn node(
  id: Int,
  size: Size = 5,
  health: Int = 8,
  timeouts: Timeouts = usual_timeouts,
  life: Life = 1,
  now: Duration = 0s,
) -> Node {
  Node { ..Node(NodeId(id), size, seed: 1, timeouts, life, now), health: Health(health) }
}

fn Node.run_at(edit self, now: Duration) -> ignorable Outbox {
  var out = Outbox {}
  @tick(now, edit out)
  out
}

fn Node.wake(edit self) -> ignorable Outbox { @run_at(@wake_at) }

fn Node.get(edit self, packet: Packet, now: Duration) -> ignorable Outbox {
  var out = Outbox {}
  @receive(packet, now, edit out)
  out
}

fn Outbox.only_packet(self) -> Packet {
  [packet] = @packets else panic("expected one packet, and not {@packets.size}")
  packet
}

fn from_1(message: Message, rumors: [Rumor] = []) -> Packet {
  Packet { from: NodeId(1), to: NodeId(0), message, rumors }
}

fn probe_of_1(number: Int) -> ProbeId { ProbeId { origin: NodeId(1), number } }

// A ping from node 1, with these rumors.
fn gossip_of(rumors: [Rumor]) -> Packet { from_1(:ping(probe_of_1(1)), rumors) }

fn accusation(of: NodeId, by: Int, health: Int = 0) -> Rumor {
  Rumor { subject: of, rank: Rank {}, accuser: Accuser { id: NodeId(by), health: Health(health) } }
}

fn goodbye_of(id: NodeId) -> Rumor { Rumor { subject: id, rank: Rank { is_goodbye: true } } }

// What a fresh node sends when it receives this packet.
fn reply_to(packet: Packet) -> Packet {
  var receiver = node(Int(packet.to))
  receiver.get(packet, 0s).only_packet()
}

// What a fresh helper sends when its target stays silent.
fn nack_for(request: Packet) -> Packet {
  var helper = node(Int(request.to))
  helper.get(request, 0s)
  sent = helper.run_at(300ms).packets
  sent.first_where(packet => packet.message is :nack(_)) else panic("no nack was sent")
}

test "a prompt answer ends the probe, and the next one starts a second after it began" {
  var prober = node(0)
  start = prober.wake_at
  ping = prober.wake().only_packet()
  expect prober.wake_at == start + 300ms
  expect prober.get(reply_to(ping), start + 10ms) == Outbox {}
  expect prober.wake_at == start + 1s
}

test "a helper's answer prevents an accusation, but the missed reply costs health" {
  var prober = node(0)
  start = prober.wake_at
  target = prober.wake().only_packet().to
  requests = prober.wake().packets
  expect requests.size == 3 and requests.all(request => request.to != target)

  var helper = node(Int(requests[0].to))
  ping = helper.get(requests[0], 0s).only_packet()
  expect ping.to == target
  ack = helper.get(reply_to(ping), 10ms).only_packet()
  expect helper.errands.is_empty() and ack.to == NodeId(0)
  expect prober.get(ack, start + 320ms).events == [:health_changed(8, 7)]
  expect prober.wake_at == start + 1s
}

test "an unanswered probe accuses its target, and each silent helper costs more health" {
  nacks = each(0..4)
  var prober = node(0)
  start = prober.wake_at
  target = prober.wake().only_packet().to
  for request in prober.wake().packets[..nacks] { prober.get(nack_for(request), start + 610ms) }

  expect prober.wake_at == start + 900ms
  expect prober.wake().events
      is [:health_changed(8, health), :suspected(subject, Rank { counter: 0, .. }, suspicion)]
    and health == 4 + nacks
    and subject == target
    and suspicion.evidence.map(each => each.accuser) == [Accuser { id: NodeId(0), health }]

  // The next probe starts on time, and waits longer.
  next_start = prober.wake_at
  prober.wake()
  expect next_start == start + 1s
  expect prober.wake_at == next_start + 300ms * (5 - nacks)
}

test "an answer to an earlier probe doesn't count for this one" {
  var prober = node(0)
  late_ack = reply_to(prober.wake().only_packet())
  for _ in 0..3 { prober.wake() }
  before = prober.probe
  prober.get(late_ack, prober.wake_at)
  expect before is not none and prober.probe == before
}

test "a late nack from an earlier probe doesn't count as a helper's reply to this one" {
  var prober = node(0)
  prober.wake()
  late_nacks = prober.wake().packets.map(nack_for)
  prober.wake()
  expect prober.health == 4

  // The first target is now suspected, which leaves two helpers. Both were asked before.
  prober.wake()
  helpers = prober.wake().packets.map(request => request.to)
  expect helpers.size == 2 and helpers.all(helper => late_nacks.any(nack => nack.from == helper))
  for nack in late_nacks { prober.get(nack, prober.wake_at) }
  prober.wake()
  expect prober.health == 1
}

test "a counter that rises during a probe refutes that probe" {
  var prober = node(0)
  target = prober.wake().only_packet().to
  request = prober.wake().packets[0]
  news = Packet {
    ..nack_for(request),
    rumors: [Rumor { subject: target, rank: Rank { counter: 1 } }],
  }

  prober.get(news, prober.wake_at)
  expect prober.wake().events is [:health_changed(_, _)]
}

test "the accused refutes in its very next reply, which clears it" {
  var prober = node(0)
  ping = prober.wake().only_packet()
  for _ in 0..2 { prober.wake() }

  var out = Outbox {}
  prober.send(ping.to, ping.message, edit out)
  expect prober.get(reply_to(out.only_packet()), 2s).events == [:cleared(ping.to, 1)]
}

test "rumors count whatever message they ride on" {
  id = ProbeId { origin: NodeId(each(0, 1)), number: 1 }
  message: Message = each(:ping(id), :ack(id), :retry(id, NodeId(2), 300ms), :nack(id))
  accuser = Accuser { id: NodeId(4), health: 8 }
  rumors: List<Rumor> = [
    Rumor { subject: NodeId(0), rank: Rank { counter: 0 }, accuser },
    Rumor { subject: NodeId(3), rank: Rank { counter: 0 }, accuser },
    Rumor { subject: NodeId(3), rank: Rank { counter: 0 }, accuser },
    Rumor { subject: NodeId(3), rank: Rank { counter: 1 } },
    Rumor { subject: NodeId(3), rank: Rank { counter: 0 }, accuser },
  ]
  var hearer = node(0)
  expect hearer.get(Packet { from: NodeId(1), to: NodeId(0), message, rumors }, 0s).events
    is [:refuted(1), :suspected(_, Rank { counter: 0, .. }, _), :cleared(_, 1)]
}

test "a stall extends a deadline once, however many packets were waiting" {
  var prober = node(0)
  ack = reply_to(prober.wake().only_packet())
  for _ in 0..2 { prober.wake() }
  deadline = prober.roster.next_deadline() else panic("the target is suspected")

  now = prober.wake_at + 1m
  for _ in 0..each(0, 1, 3) { prober.get(ack, now) }
  expect prober.run_at(now).events.is_empty() and prober.roster.next_deadline() == deadline + 1m
}

fn shortest_wait(cluster_size: Size) -> Duration { node(0, cluster_size).roster.shortest_wait }

test shortest_wait {
  1    => 2s
  2    => 2s
  3    => 4s
  5    => 6s
  16   => 8s
  17   => 10s
  1024 => 20s
  1025 => 22s
}

test "in a large cluster, each helper gets the prober's timeout and counts if it's silent" (
  seed: u64,
) {
  var prober = Node(NodeId(0), 300, seed)
  for (timeout, health) in [(300ms, 4), (1500ms, 0)] {
    target = prober.wake().only_packet().to
    requests = prober.wake().packets
    expect requests.size == 3
    expect requests.all(
      request => request.message is :retry(_, id, wait) and (id, wait) == (target, timeout)
    )
    prober.wake()
    expect prober.health == health
  }
}

// Returns the ping that starts a probe, after answering it at once.
fn Node.answered_probe(edit self) -> ignorable Packet {
  now = @wake_at
  ping = @wake().only_packet()
  :ping(id) = ping.message else panic("a probe starts with a ping")
  @get(Packet { from: ping.to, to: ping.from, message: :ack(id), rumors: [] }, now)
  ping
}

test "a node probes every peer of a large cluster, one each second" {
  var prober = node(299, size: 300)
  start = prober.wake_at
  targets = List.filled_by(299, _ => Int(prober.answered_probe().to))
  expect targets.sorted() == List.filled_by(299, index => index)
  expect prober.wake_at == start + 299s
}

test "a node at its worst health still probes every second, while it gets answers" {
  var prober = node(0, size: 300)
  for _ in 0..5 { prober.wake() }
  start = prober.wake_at
  prober.answered_probe()
  expect prober.health == 1 and prober.wake_at == start + 1s
  for _ in 0..7 { prober.answered_probe() }
  expect prober.health == 8 and prober.wake_at == start + 8s
}

// The probes that a helper gives up on when it runs at this time.
fn Node.nacks_at(edit self, now: Duration) -> List<Int> {
  sent = @run_at(now).packets
  sent.filter_map(packet => if packet.message is :nack(id) { id.number } else { none })
}

test "a helper gives each errand the time that was asked for, and nacks it once unless it's answered" {
  var helper = node(0)
  for (number, wait) in [(1, 2700ms), (2, 300ms), (3, 900ms)] {
    helper.get(from_1(:retry(probe_of_1(number), NodeId(2), wait)), 0s)
  }

  helper.get(Packet { ..from_1(:ack(probe_of_1(3))), from: NodeId(2) }, 10ms)
  expect helper.nacks_at(299ms).is_empty() and helper.nacks_at(300ms) == [2]
  expect helper.nacks_at(2699ms).is_empty() and helper.nacks_at(2700ms) == [1]
  expect helper.nacks_at(1m).is_empty()
}

test "every kind of packet carries the sender's counter and all of its open accusations" {
  accusations = List.filled_by(4, index => accusation(NodeId(9), by: index + 1, health: index))
  against_me = accusation(NodeId(0), by: 1)

  var teller = node(0, size: 10)
  var sent = teller.get(gossip_of(accusations + [against_me]), 0s).packets
  sent += teller.get(from_1(:retry(probe_of_1(2), NodeId(2), 1ms)), 0s).packets
  for _ in 0..3 { sent += teller.wake().packets }

  expect sent.map(packet => packet.message)
    is [:ack(_), :ping(_), :nack(_), :ping(_), :retry(_, _, _), ..]
  for packet in sent {
    expect packet.rumors == [Rumor { subject: NodeId(0), rank: Rank { counter: 1 } }] + accusations
  }
}

test "a node passes on a refutation, and more often in a larger cluster" {
  (size, retellings) = each((5, 9), (300, 27))
  refutation = Rumor { subject: NodeId(2), rank: Rank { counter: 1 } }
  var teller = node(0, size)
  replies = List.filled_by(50, number => {
    teller.get(from_1(:ping(probe_of_1(number)), [refutation]), 0s).only_packet()
  })

  expect replies.count(reply => reply.rumors.has(refutation)) == retellings
}

test "a revisit tells the removed peer and one helper of a single accuser, and costs no health" {
  gone = NodeId(4)
  accusations = List.filled_by(4, by => accusation(gone, by, health: 8))

  var remover = node(0), out = Outbox {}
  remover.get(gossip_of(accusations), 0s)
  remover.roster.remove_overdue(1m, edit out.events)

  [direct, request, ping] = remover.wake().packets else panic("expected a revisit and a probe")
  expect direct.to == gone and request.message is :retry(_, target, 300ms) and target == gone
  expect direct.rumors[1..] == accusations[..1] and request.rumors == direct.rumors
  expect ping.rumors.size == 1

  expect remover.get(reply_to(ping), remover.wake_at).events.is_empty()
  expect remover.wake().events.is_empty() and remover.health == 8
}

fn Node.wait_for(self, id: NodeId) -> Duration? { @roster.peer(id).suspicion()?.wait() }

test "a suspicion from a node's own probe goes by its health after that probe's cost" {
  (nacks, wait) = each((3, 48s), (2, 96s), (1, 96s), (0, 192s))
  var prober = node(0)
  target = prober.wake().only_packet().to
  for request in prober.wake().packets[..nacks] { prober.get(nack_for(request), prober.wake_at) }
  prober.wake()
  expect prober.wait_for(target) == wait
}

test "a suspicion from a packet goes by the health before that packet, for as long as it lasts" {
  (before, delay, after, wait) = each((6, 0s, 7, 96s), (7, 1s, 6, 48s), (4, 0s, 5, 192s))
  var prober = node(0, health: before)
  now = prober.wake_at + delay
  ack = reply_to(prober.wake().only_packet())
  prober.get(Packet { ..ack, rumors: [accusation(NodeId(4), by: 1)] }, now)
  expect prober.health == after and prober.wait_for(NodeId(4)) == wait

  prober.get(Packet { ..ack, rumors: [accusation(NodeId(4), by: 2)] }, now)
  expect prober.wait_for(NodeId(4)) == wait / 2
}

test "a later life repeats the first one's choices, but takes none of its replies" {
  var first = node(0), second = node(0, life: 2, now: 1m)
  expect second.wake_at == first.wake_at + 1m
  ping = first.wake().only_packet()
  requests = first.wake().packets
  expect second.wake().only_packet().to == ping.to
  expect second.wake().packets.map(request => request.to) == requests.map(request => request.to)

  before = second.probe
  second.get(each(reply_to(ping), nack_for(requests[0])), second.wake_at)
  expect before is not none and second.probe == before
}

test "a probe of an earlier life doesn't accuse a later one" {
  var prober = node(0)
  target = prober.wake().only_packet().to
  request = prober.wake().packets[0]
  news = Rumor { subject: target, rank: Rank { life: 2 } }
  prober.get(Packet { ..nack_for(request), rumors: [news] }, prober.wake_at)
  expect prober.wake().events == [:health_changed(8, 5)]
}

test "an accuser counts once, though it accuses in two lives" {
  var prober = node(0, life: 2)
  target = prober.wake().only_packet().to
  earlier = accusation(target, by: 0)
  prober.get(gossip_of([earlier]), prober.wake_at)
  prober.wake()
  expect prober.wake().events == [:health_changed(8, 4)] and prober.wait_for(target) == 48s
}

test "a leaving node tells every other in order, with its usual rumors, and gets no reply" {
  var leaver = node(0), hearer = node(1), out = Outbox {}
  heard: List<Rumor> = [goodbye_of(NodeId(2)), accusation(NodeId(4), by: 3)]
  leaver.get(gossip_of(heard), 0s)
  leaver.leave(edit out)
  expect out.packets.map(packet => Int(packet.to)) == [1, 2, 3, 4]
  expect out.packets.all(packet => packet.rumors == [goodbye_of(NodeId(0))] + heard)

  reaction = hearer.get(out.packets[0], 0s)
  expect reaction.packets.is_empty() and reaction.events[0] == :dropped(NodeId(0), 1)
}

test "a probe whose target says goodbye runs its course and costs health, but accuses nobody" {
  var prober = node(0)
  target = prober.wake().only_packet().to
  prober.get(Packet { ..from_1(:goodbye, [goodbye_of(target)]), from: target }, prober.wake_at)
  expect prober.wake().packets.size == 3
  expect prober.wake().events == [:health_changed(8, 4)]
}

// 100ms at health 8, and 350ms more for each point lost.
fn tuned_timeouts() -> Timeouts {
  var choices = no_choices
  for lost in 0..=8 { choices[8 - lost] = 100ms + 350ms * lost }
  Timeouts(choices)
}

test "a probe has the chosen timeout, each helper waits that, and the asker waits twice that" {
  (health, timeout) = each((8, 100ms), (5, 1150ms), (0, 2900ms))
  var prober = node(0, health: health, timeouts: tuned_timeouts())
  start = prober.wake_at
  prober.wake()
  expect prober.wake_at == start + timeout

  requests = prober.wake().packets
  expect requests.size == 3 and prober.wake_at == start + timeout * 3
  for request in requests {
    var helper = node(Int(request.to))
    helper.get(request, 0s)
    expect helper.nacks_at(timeout - 1us).is_empty() and helper.nacks_at(timeout) == [1]
  }
}

test "a revisit gives its helper the chosen timeout" {
  (health, timeout) = each((8, 100ms), (5, 1150ms))
  var asker = node(0, health: health, timeouts: tuned_timeouts())
  asker.get(from_1(:goodbye, [goodbye_of(NodeId(1))]), 0s)
  [_, request, _] = asker.wake().packets else panic("expected a revisit and a probe")
  expect request.message is :retry(_, target, wait) and (target, wait) == (NodeId(1), timeout)
}

const departed = NodeId(2)

// A node in its second life, which won't start a probe in its first minute.
fn restarted(health: Int = 8) -> Node { node(0, health: health, life: 2, now: 1m) }

test "a held goodbye's leaver is revisited after the packet's other rumors, and before the reply" {
  var holder = restarted()
  accusations = [1, 4].map(id => accusation(NodeId(id), by: 3))
  sent = holder.get(gossip_of([goodbye_of(departed)] + accusations), 0s).packets
  expect sent.map(packet => Int(packet.to)) == [2, 3, 1]
  expect sent.map(packet => packet.message) is [:ping(_), :retry(_, target, 300ms), :ack(_)]
    and target == departed
  expect sent.all(packet => packet.rumors[1..] == accusations)
}

test "a goodbye is held for twice the timeout however often it's heard, and then taken and retold" {
  (health, hold) = each((8, 600ms), (5, 2400ms))
  var holder = restarted(health)
  news = gossip_of([goodbye_of(departed)])
  expect holder.get(news, 0s).events.is_empty() and holder.wake_at == hold

  again = holder.get(news, each(1ms, hold))
  expect again.events.is_empty() and again.only_packet().rumors.size == 1
  expect holder.wake_at == hold and holder.wake().events == [:dropped(departed, 1)]
  expect holder.get(news, hold).only_packet().rumors[1..] == [goodbye_of(departed)]
}

test "a hold goes by the health before the packet that began it" {
  var holder = restarted(health: 5)
  now = holder.wake_at
  ack = reply_to(holder.wake().only_packet())
  holder.get(Packet { ..ack, from: NodeId(1), rumors: [goodbye_of(departed)] }, now)
  expect holder.health == 6 and holder.holds.ends.values() == [now + 2400ms]
}

test "a later life that's heard of by the end of a hold outranks the goodbye" {
  var holder = restarted()
  holder.get(gossip_of([goodbye_of(departed)]), 0s)
  holder.get(gossip_of([Rumor { subject: departed, rank: Rank { life: 2 } }]), each(1ms, 600ms))
  expect holder.run_at(600ms) == Outbox {} and holder.roster.peer(departed).standing is :trusted
}

test "the leaver's own goodbye acts at once, even during a hold" {
  var holder = restarted()
  if each(false, true) { holder.get(gossip_of([goodbye_of(departed)]), 0s) }
  goodbye = Packet { ..from_1(:goodbye, [goodbye_of(departed)]), from: departed }
  expect holder.get(goodbye, 1ms) == Outbox { events: [:dropped(departed, 1)] }
  expect holder.run_at(600ms) == Outbox {}
}

test "a goodbye that would drop nobody isn't held" {
  var hearer = restarted()
  hearer.get(gossip_of([Rumor { subject: departed, rank: Rank { life: 2 } }]), 0s)
  outdated = goodbye_of(each(departed, NodeId(0)))
  expect hearer.get(gossip_of([outdated]), 0s).packets.size == 1 and hearer.holds.ends.is_empty()
}

test "the goodbye of each life has its own hold" {
  var holder = restarted()
  second = Rumor { subject: departed, rank: Rank { life: 2, is_goodbye: true } }
  holder.get(gossip_of([goodbye_of(departed)]), 0s)
  expect holder.get(gossip_of([second]), 100ms).packets.size == 3
  expect holder.run_at(600ms).events == [:dropped(departed, 1)]
  expect holder.run_at(700ms).events == [:dropped(departed, 2)]
}

test "a suspect whose deadline comes with the end of a hold is dropped, and not removed" {
  var holder = restarted()
  holder.get(gossip_of([accusation(departed, by: 3)]), 0s)
  holder.get(gossip_of([goodbye_of(departed)]), 48s - 600ms)
  expect holder.roster.next_deadline() == 48s
  expect holder.run_at(48s).events == [:dropped(departed, 1)]
}

// The rumors about node 2 on the answer that a helper passes on for it, after hearing of this rank
// and then sending this many packets. Gossip retells a rank on nine.
fn passed_on(rank: Rank, packets: Size) -> List<Rank> {
  var helper = node(0)
  news: List<Rumor> = [Rumor { subject: departed, rank }]
  helper.get(from_1(:goodbye, news), 0s)
  for _ in 0..packets { helper.get(gossip_of([]), 0s) }
  ack = helper.get(Packet { ..from_1(:ack(probe_of_1(2))), from: departed }, 0s).only_packet()
  expect ack.to == NodeId(1) and ack.message == :ack(probe_of_1(2))
  ack.rumors.filter(rumor => rumor.subject == departed).map(rumor => rumor.rank)
}

test "a helper tells the asker a restarted target's life and counter, and adds no goodbye" {
  (first, later) = (Rank { counter: 4 }, Rank { life: 3, counter: 4 })
  expect passed_on(later, packets: each(0, 9)) == [later]
  expect passed_on(first, packets: 9).is_empty()

  goodbye = Rank { ..later, is_goodbye: true }
  expect passed_on(goodbye, packets: 0) == [goodbye] and passed_on(goodbye, packets: 9) == [later]
}

type Accusers = Int where 0 <= it <= 4

// What's heard of a peer: some accusations, and then perhaps a rank that cancels them.
data News { accusers: Accusers, then: Rank? }
type Mix = List<News> where 1 <= it.size <= 4

// A run keeps this for every pair of nodes, so each byte is 9 MB at 3,000 nodes.
test "whatever it hears, a node keeps 50 bytes for each peer, and more only for open evidence" (
  mix: Mix,
) {
  var hearer = node(0, size: 1000), rumors = List<Rumor>()
  for index in 1..1000 {
    (subject, news) = (NodeId(index), mix[index % mix.size])
    for by in 0..news.accusers { rumors.push(accusation(subject, by)) }
    if news.then is some(rank) { rumors.push(Rumor { subject, rank }) }
  }

  hearer.wake()
  hearer.get(gossip_of(rumors), 1s)

  var allowed = 1000
  for index in 0..1000 {
    allowed += 50
    if hearer.roster.peer(NodeId(index)).suspicion() is some(open) {
      allowed += 80 + 24 * open.evidence.size
    }
  }

  // Copying a node allocates as much as it holds.
  var copies = List<Node>()
  copies.reserve(1)
  expect sim.bytes_allocated(() => copies.push(hearer)) <= allowed
  expect copies[0].roster == hearer.roster
}
