// Drawn rolling deploys.
import ../faults { Fault }
import ../rumor { NodeId }
import ./overload { just }

pub type DeploySeconds = Int where 0 <= it <= 20

// Each node in turn leaves, `pace` after the one before, and is back `downtime` later.
pub data Deploy { pace: DeploySeconds, downtime: DeploySeconds }

pub fn Deploy.faults(self, size: Size, from: Duration, rounds: Size) -> List<Fault> {
  var faults = List<Fault>()
  for turn in 0..rounds * size {
    (at, node) = (from + 1s * @pace * turn, just(NodeId(turn % size)))
    faults.push(Fault { at, effect: :moment(:leave, node) })
    faults.push(Fault { at: at + 1s * @downtime, effect: :moment(:start, node) })
  }

  faults
}
