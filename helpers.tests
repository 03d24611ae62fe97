import ./rollback { Handle, PriorityQueue, Undoable }

// A structure that remembers what's done to it.
pub data Recorder { items: List<Int> = [], times_added: Map<Int, Int> = Map(), rollbacks: Int = 0 }

pub Recorder is Undoable {
  fn add(edit self, item: Int) {
    @items.push(item)
    @times_added.increment(item)
  }

  fn roll_back(edit self) {
    _ = @items.pop() else panic("there was nothing to roll back")
    @rollbacks += 1
  }
}

pub fn Recorder.most_additions(self) -> Int { @times_added.values().max() else 0 }

pub fn Recorder.total_additions(self) -> Int { @times_added.values().sum() }

// Swaps an item that must be waiting, and returns the new one's handle.
pub fn swap_waiting(
  edit queue: PriorityQueue<Recorder>,
  handle: Handle,
  was: Int,
  now: Int,
) -> Handle {
  :swapped(left, new_handle) = queue.swap(handle, now) else panic("{was} wasn't waiting")
  expect left == was
  new_handle
}
