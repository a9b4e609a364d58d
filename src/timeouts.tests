fn usual(health: Health) -> Duration { usual_timeouts.at(health) }

test usual {
  8 => 300ms
  7 => 600ms
  0 => 2700ms
}

fn with_one(health: Health, timeout: Timeout) -> Timeouts {
  var choices = no_choices
  choices[health] = timeout
  Timeouts(choices)
}

test "a timeout may equal its neighbors', but not pass them" {
  expect with_one(7, 300ms).at(7) == 300ms and with_one(7, 900ms).at(7) == 900ms
  expect with_one(7, 299ms) fails Shortening { better: 8, worse: 7, from: 300ms, to: 299ms }
  expect with_one(7, 901ms) fails Shortening { better: 7, worse: 6, from: 901ms, to: 900ms }
  expect with_one(0, 2399ms) fails Shortening { better: 1, worse: 0, .. }
}
