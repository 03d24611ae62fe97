// Lets an item be found in a stack that's always being reordered. Each position has a slot, which
// is a number that its item keeps when it moves. When the top item leaves, its slot stays with the
// position, and goes to the next item that's pushed there.

// Past the end of these lists, a position's slot is its own number. So they only grow when items
// move, and a push or a pop needn't touch them.
pub type Slots { slots: List<Size>, positions: List<Size> }
  // Each list undoes the other.
  claim @slots.size == @positions.size
  claim every position, slot in @slots { slot < @positions.size and @positions[slot] == position }
  claim every slot, position in @positions { position < @slots.size and @slots[position] == slot }

pub fn Slots.new() -> Slots { Slots { slots: [], positions: [] } }

pub fn Slots.slot_at(self, position: Size) -> Size { @slots.get(position) else position }

pub fn Slots.position_of(self, slot: Size) -> Size { @positions.get(slot) else slot }

// Puts the slots from `start` up in a new order, which is listed from the top down.
pub fn Slots.reorder<T: Owned>(edit self, start: Size, order: [T], slot_of: fn(T) -> Size) {
  end = start + order.size
  while @slots.size < end {
    @slots.push(@slots.size)
    @positions.push(@positions.size)
  }

  for depth, item in order {
    @slots[end - 1 - depth] = slot_of(item)
    @positions[slot_of(item)] = end - 1 - depth
  }
}
