const a = NodeId(0)
const b = NodeId(1)

fn just(id: NodeId) -> Group { :only(Set.of([id])) }

fn at(now: Duration, faults: [Fault]) -> Timeline {
  var timeline = Timeline(faults, 2)
  timeline.advance(now)
  timeline
}

test "a fault covers its beginning and not its end, and the worst one names the condition" {
  faults = [
    Fault { at: 9s, effect: :moment(:crash, :everyone) },
    Fault { at: 8s, effect: :moment(:crash, just(a)) },
    Fault { at: 2s, effect: :spell(:stall(just(a)), 4s) },
    Fault { at: 3s, effect: :spell(:slow(just(a), 1s), 6s) },
  ]
  expect at(2s - 1us, faults).condition(a) == :running
  expect at(each(2s, 3s), faults).condition(a) == :stalled(4s)
  expect at(4s, faults).condition(a) == :slow
  expect at(6s, faults).condition(a) == :running
  expect at(3s, faults).condition(b) == :running
  expect at(1h, faults).condition(a) == :crashed(8s)
}

test "lags add up, and a loss applies in one direction" {
  timeline = at(0s, [
    Fault { at: 0s, effect: :spell(:slow(just(a), 1s), 1m) },
    Fault { at: 0s, effect: :spell(:slow(:everyone, 2s), 1m) },
    Fault { at: 0s, effect: :spell(:lose(30, just(a), :everyone), 1m) },
  ])
  expect timeline.lag(a) == 3s and timeline.lag(b) == 2s
  expect timeline.losses(a, b) == [30] and timeline.losses(b, a).is_empty()
}

test "a start begins a life only for a node that's down, and each life keeps its own end" {
  timeline = at(5s, [
    Fault { at: 0s, effect: :spell(:slow(just(a), 1s), 1m) },
    Fault { at: 1s, effect: :moment(:start, :everyone) },
    Fault { at: 1s, effect: :moment(:crash, just(a)) },
    Fault { at: 2s, effect: :moment(:crash, just(a)) },
    Fault { at: 3s, effect: :moment(:crash, just(a)) },
    Fault { at: 4s, effect: :moment(:start, just(a)) },
  ])
  expect timeline.life(a) == 3 and timeline.life(b) == 1
  expect [1, 2, 3].map(life => timeline.condition_in(a, Life(life)))
    == [:crashed(1s), :crashed(2s), :slow]
}
