// A node's reasons to doubt a suspicion, as they were when it began. Each multiplies the wait.
import ./health { Health, full_health }

// `restores` counts the times that this node had lately restored the suspect.
pub data Stretch { health: Health = full_health, restores: u32 = 0 }

// A node that has been missing replies may miss the refutation too.
pub table health_factor(health: Health) -> Int {
  7..=8 => 1
  5..=6 => 2
  0..=4 => 4
}

// Each restore shows that a removal came too soon.
pub table restore_factor(restores: Size) -> Int {
  0    => 1
  1    => 2
  2    => 4
  else => 8
}

pub fn Stretch.factor(self) -> Int {
  claim result == [4, 4, 4, 4, 4, 2, 2, 1, 1][@health] * [1, 2, 4, 8][min(@restores, 3)]
  claim 1 <= result <= 32

  health_factor(@health) * restore_factor(@restores)
}

expect List.filled_by(9, health => health_factor(Health(health))) == [4, 4, 4, 4, 4, 2, 2, 1, 1]
expect List.filled_by(6, restores => restore_factor(restores)) == [1, 2, 4, 8, 8, 8]
