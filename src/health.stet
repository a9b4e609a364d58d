// A node's opinion of itself. A node that misses replies may be the slow one.

pub const full_health = 8
pub type Health = u8 where it <= full_health

// Returns a node's health after a probe in which it missed this many of the replies it expected.
pub fn after_probe(health: Health, missed: Size) -> Health {
  claim if missed > 0 { result == 0 or result == health - missed }
  claim if missed > 0 and health > 0 { result < health }
  claim if missed == 0 { result == full_health or result == health + 1 }

  if missed == 0 { min(health + 1, full_health) } else { Health(max(health - missed, 0)) }
}

test after_probe {
  8, 0 => 8
  3, 0 => 4
  8, 1 => 7
  8, 4 => 4
  2, 4 => 0
}
