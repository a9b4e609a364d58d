// Drawn probe timeouts.
import ../timeouts { Timeouts, no_choices }

pub type TimeoutMillis = Int where 100 <= it <= 3000

// Timeouts that a script may set: one for every health, or nine, with the longest at the worst.
pub type Tuning = fixed(TimeoutMillis) | graded([TimeoutMillis; 9])

pub fn Tuning.timeouts(self) -> Timeouts {
  best_first = match self {
    :fixed(millis) => List.filled(9, millis)
    :graded(all) => all.sorted()
  }

  var choices = no_choices
  for lost, millis in best_first { choices[8 - lost] = 1ms * millis }
  Timeouts(choices)
}

pub fn Tuning.lines(self) -> Text {
  timeouts = @timeouts()
  List.filled_by(9, health => "timeout {timeouts.at(u8(health))} at health {health}").join("\n")
}
