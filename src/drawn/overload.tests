// Drawn clusters of 3 to 33 nodes, in which one machine is overloaded.
import ../faults { Fault, Group, Trouble }
import ../rumor { NodeId }
import ../script { Script }
import ../timeouts { Timeouts, usual_timeouts }
import ./ranges { LagSeconds, LossTenths, Second }

pub type ClusterSize = Int where 3 <= it <= 33
pub type Millis = Int where 0 <= it <= 999

// The nodes at the other end of a loss. A position past the cluster's end wraps around.
pub type Peers = everyone | just(List<u8>)

pub type Strain =
  | stall
  | slow(seconds: LagSeconds, Millis)
  | lose_sent(LossTenths, to: Peers)
  | lose_received(LossTenths, from: Peers)

// A strain that comes once, or comes back after each gap until the overload is over.
pub data Bout { strain: Strain, start: Second, length: (Second, Millis), gap: Second? }

// All that's wrong with one machine.
pub data Overload { size: ClusterSize, position: u8, bouts: Bouts }
pub type Bouts = List<Bout> where 1 <= it.size <= 6

// This is longer than one accuser's wait in the largest of these clusters, which is 384s at the
// worst health. So the overloaded machine can get as far as removing its peers.
pub const overload_length = 440s

pub fn Overload.machine(self) -> NodeId { NodeId(Int(@position) % @size) }

// A script with this overload and the other faults. By default it ends two minutes after the
// overload.
pub fn Overload.script(
  self,
  others: [Fault] = [],
  length: Duration = overload_length + 2m,
  timeouts: Timeouts = usual_timeouts,
) -> Script {
  names = List.filled_by(@size, index => "n{index}")
  Script { names, length, faults: @faults() + others, timeouts }
}

fn Overload.faults(self) -> List<Fault> {
  var faults = List<Fault>()
  for bout in @bouts {
    length = max(1s * bout.length.0 + 1ms * bout.length.1, 250ms)
    var start = 1s * bout.start
    while start < overload_length {
      until = min(start + length, overload_length)
      faults.push(Fault { at: start, effect: :spell(@trouble(bout.strain), until) })
      start = until + 1s * (bout.gap else break)
    }
  }

  faults
}

fn Overload.trouble(self, strain: Strain) -> Trouble {
  machine = just(@machine())
  match strain {
    :stall => :stall(machine)
    :slow(seconds, millis) => :slow(machine, 1s * seconds + 1ms * millis)
    :lose_sent(tenths, to) => :lose(tenths * 10, machine, @group(to))
    :lose_received(tenths, from) => :lose(tenths * 10, @group(from), machine)
  }
}

fn Overload.group(self, peers: Peers) -> Group {
  match peers {
    :everyone => :everyone
    :just(positions) => :only(Set.of(positions.map(position => NodeId(Int(position) % @size))))
  }
}

pub fn just(id: NodeId) -> Group { :only(Set.of([id])) }
