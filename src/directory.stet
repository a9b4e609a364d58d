// Gives nodes positions, in the order that they're added. It does the work of a Set, in a quarter
// of the memory, since a cluster's ids run from 0 and can index a list.
import ./rumor { NodeId }

pub type Directory {
  pub readonly ids: List<NodeId> = [],
  // By id, one more than the position, or 0 for a node that hasn't been added.
  slots: List<u32> = [],
}
  claim every position, id in @ids { Int(id) < @slots.size and @slots[Int(id)] == position + 1 }
  claim every index, slot in @slots {
    slot == 0 or (slot <= @ids.size and Int(@ids[slot - 1]) == index)
  }

pub fn Directory.new() -> Directory { Directory {} }

pub fn Directory.position(self, id: NodeId) -> Size? {
  slot = try @slots.get(Int(id))
  if slot > 0 { Int(slot) - 1 } else { none }
}

// Returns the new position.
pub fn Directory.add(edit self, id: NodeId) -> Size {
  proved require @position(id) is none
  claim @ids == old @ids + [id] and result == old @ids.size
  claim every other: NodeId {
    @position(other) == if other == id { result } else { (old self).position(other) }
  }

  @ids.push(id)
  @slots.grow_to(Int(id) + 1, 0)
  @slots[Int(id)] = u32(@ids.size)
  @ids.size - 1
}
