fn testimony(accuser: Size, heard_at: Duration, source: Size = 9) -> Testimony {
  Testimony {
    accuser: Accuser { id: NodeId(accuser), health: 8 },
    source: NodeId(source),
    heard_at,
  }
}

test "each distinct accuser halves the wait, down to the shortest" {
  var suspicion = Suspicion(testimony(1, 10s), 5s, Stretch {})
  expect suspicion.deadline() == 50s
  expect suspicion.add(testimony(2, 11s)) and suspicion.deadline() == 30s
  expect suspicion.add(testimony(3, 12s)) and suspicion.deadline() == 20s
  expect suspicion.add(testimony(4, 13s)) and suspicion.deadline() == 15s
  expect not suspicion.add(testimony(5, 14s)) and suspicion.deadline() == 15s
}

test "an accuser that repeats itself, through any node, changes nothing" {
  first = Suspicion(testimony(1, 10s), 5s, Stretch {})
  var suspicion = copy first
  for source in 0..100 { expect not suspicion.add(testimony(1, 11s, source)) }
  expect suspicion == first
}

type FewIds = Int where 0 <= it <= 5

test "the deadline depends only on how many distinct accusers there are" (
  first: FewIds,
  others: List<FewIds>,
) {
  var suspicion = Suspicion(testimony(first, 0s), 1s, Stretch {}), seen = Set.of([first])
  for id in others {
    _ = suspicion.add(testimony(id, 1s))
    seen.add(id)
    expect suspicion.deadline() == [8s, 4s, 2s, 1s, 1s, 1s][seen.size - 1]
  }
}
