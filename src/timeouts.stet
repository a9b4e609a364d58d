// How long a node waits for the target's own reply at each health, before it asks helpers. A node
// that misses replies may be the slow one, so worse health never gives a shorter timeout.
import ./health { Health, after_probe, full_health }

pub type Timeout = Duration where 100ms <= it <= 3s

// For each health, the timeout to use in place of the usual one.
pub type Choices = [Timeout?; full_health + 1]

pub const no_choices: Choices = [none; full_health + 1]

pub type Timeouts { by_health: [Timeout; full_health + 1] }
  claim every health in 0..full_health { @by_health[health] >= @by_health[health + 1] }

// A fall in health that would shorten the timeout.
pub data Shortening { better: Health, worse: Health, from: Timeout, to: Timeout }

pub const usual_timeouts = Timeouts(no_choices)

fn usual_timeout(health: Health) -> Timeout { 300ms * (1 + full_health - health) }

spec fn asked_for(choices: Choices, health: Int) -> Duration {
  if choices[health] is some(timeout) { timeout } else { 2700ms - 300ms * health }
}

pub fn Timeouts.new(choices: Choices) -> Timeouts {
  // Each health gets just what was asked for, and only a shortening is refused.
  claim if succeeds {
    every health: Health { result.at(health) == asked_for(choices, health) }
  }

  claim fails == any health in 0..8 { asked_for(choices, health) < asked_for(choices, health + 1) }

  var by_health: [Timeout; full_health + 1] = [usual_timeout(full_health); full_health + 1]
  for health in 0..=full_health {
    by_health[health] = choices[health] else usual_timeout(Health(health))
  }

  for worse in reverse 0..full_health {
    better = worse + 1
    (from, to) = (by_health[better], by_health[worse])
    if to < from {
      fail Shortening { better: Health(better), worse: Health(worse), from, to }
    }
  }

  Timeouts { by_health }
}

pub fn Timeouts.at(self, health: Health) -> Timeout { @by_health[health] }

pub proof fn worse_health_never_waits_less(timeouts: Timeouts, better: Health, worse: Health) {
  require worse < better

  claim 100ms <= timeouts.at(better) <= timeouts.at(worse) <= 3s
}

pub proof fn worse_health_usually_waits_longer(better: Health, worse: Health) {
  require worse < better

  claim 300ms <= usual_timeouts.at(better) < usual_timeouts.at(worse) <= 2700ms
}

pub proof fn missed_replies_never_shorten_the_timeout(
  timeouts: Timeouts,
  health: Health,
  missed: Size,
) {
  require missed > 0

  claim timeouts.at(after_probe(health, missed)) >= timeouts.at(health)
}
