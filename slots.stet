// Lets an item be found in a stack that's always being reordered. Each position has a slot, which
// is a number that its item keeps when it moves. When the top item leaves, its slot stays with the
// position, and goes to the next item that's pushed there.

// Past the end of these lists, a position's slot is its own number. So they only grow when items
// move, and a push or a pop needn't touch them.
pub type Slots { slots: List<Size>, positions: List<Size> }
  // Each list undoes the other.
  claim @slots.size == @positions.size
  claim every position, slot in @slots { slot < @positions.size and @positions[slot] == position }
  claim every slot, position in @positions { position < @slots.size and @slots[position] == slot }

pub fn Slots.new() -> Slots { Slots { slots: [], positions: [] } }

pub fn Slots.slot_at(self, position: Size) -> Size { @slots.get(position) else position }

pub fn Slots.position_of(self, slot: Size) -> Size { @positions.get(slot) else slot }

// Puts the slots from `start` up in a new order, which is listed from the top down.
pub fn Slots.reorder<T: Owned>(edit self, start: Size, order: [T], slot_of: fn(T) -> Size) {
  spec top = start + order.size - 1
  proved require order.all_distinct(slot_of)
  proved require every item in order { start <= @position_of(slot_of(item)) <= top }
  proved require every position in start..=top {
    any item in order { slot_of(item) == @slot_at(position) }
  }

  claim every depth, item in order { @slot_at(top - depth) == slot_of(item) }
  claim every position in 0..start { @slot_at(position) == (old self).slot_at(position) }
  claim @slot_at(top + 1) == (old self).slot_at(top + 1)

  end = start + order.size
  @grow_to(end)
  spec positions = @positions
  for depth, item in order {
    // The slots that are done stand in their new positions.
    invariant every done in 0..depth {
      @slots[top - done] == slot_of(order[done]) and @positions[slot_of(order[done])] == top - done
    }

    // The same, by position, which saves the proof a long search.
    invariant every position in end - depth..end {
      @slots[position] == slot_of(order[top - position])
    }

    invariant every slot, position in positions {
      start <= position < end or @positions[slot] == position
    }

    @slots[end - 1 - depth] = slot_of(item)
    @positions[slot_of(item)] = end - 1 - depth
  }
}

fn Slots.grow_to(edit self, size: Int) {
  claim @slots.size >= size
  claim every number: Size {
    @slot_at(number) == (old self).slot_at(number)
      and @position_of(number) == (old self).position_of(number)
  }

  for number in @slots.size..size {
    @slots.push(number)
    @positions.push(number)
  }
}
