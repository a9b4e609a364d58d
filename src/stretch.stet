// A node's reasons to doubt a suspicion, as they were when it began. Each multiplies the wait.
import ./health { Health, full_health }

pub data Stretch { health: Health = full_health }

// A node that has been missing replies may miss the refutation too.
pub table health_factor(health: Health) -> Int {
  7..=8 => 1
  5..=6 => 2
  0..=4 => 4
}

pub fn Stretch.factor(self) -> Int { health_factor(@health) }

expect List.filled_by(9, health => health_factor(health)) == [4, 4, 4, 4, 4, 2, 2, 1, 1]
