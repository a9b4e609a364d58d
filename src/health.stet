// A node's opinion of itself. A node that misses replies may be the slow one, so the worse its
// health is, the longer it waits for a reply.

pub const full_health = 8
pub type Health = Int where 0 <= it <= full_health

// Returns a node's health after a probe in which it missed this many of the replies it expected.
pub fn after_probe(health: Health, missed: Size) -> Health {
  claim if missed > 0 { result == 0 or result == health - missed }
  claim if missed > 0 and health > 0 { result < health }
  claim if missed == 0 { result == full_health or result == health + 1 }

  if missed == 0 { min(health + 1, full_health) } else { max(health - missed, 0) }
}

// How long a node waits for the target's own reply, before it asks helpers.
pub fn probe_timeout(health: Health) -> Duration {
  claim 300ms <= result <= 2700ms

  300ms * (1 + full_health - health)
}

pub proof fn worse_health_waits_longer(better: Health, worse: Health) {
  require worse < better

  claim probe_timeout(worse) > probe_timeout(better)
}

pub proof fn missed_replies_never_shorten_the_timeout(health: Health, missed: Size) {
  require missed > 0

  claim probe_timeout(after_probe(health, missed)) >= probe_timeout(health)
}

test after_probe {
  8, 0 => 8
  3, 0 => 4
  8, 1 => 7
  8, 4 => 4
  2, 4 => 0
}

test probe_timeout {
  8 => 300ms
  7 => 600ms
  0 => 2700ms
}
