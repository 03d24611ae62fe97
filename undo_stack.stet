// Keeps a structure together with a list of what was added to it. The queues reach their structure
// only through this module, so however they reorder the list, the structure follows it.

import ./rollback { Undoable }

// The tag is what a queue needs to remember about the item.
pub data Entry<Item: Owned, Tag: Owned> { item: Item, tag: Tag }

pub type UndoStack<S: Undoable + Owned, Tag: Owned> {
  pub readonly structure: S,
  // The additions that haven't been rolled back. The last is the latest, and is the stack's top.
  pub readonly entries: List<Entry<S.Item, Tag>>,
}

pub fn UndoStack.new(take structure: S) -> UndoStack<S, Tag> {
  claim result.entries.is_empty() and identical(result.structure, old structure)

  UndoStack { structure, entries: [] }
}

pub fn UndoStack.push(edit self, take item: S.Item, take tag: Tag) {
  claim identical(@entries, old @entries + [Entry { item: old item, tag: old tag }])

  @structure.add(item)
  @entries.push(Entry { item, tag })
}

pub fn UndoStack.pop(edit self) -> Entry<S.Item, Tag> {
  require @entries.size > 0
  claim identical(@entries + [result], old @entries)

  @structure.roll_back()
  @entries.pop() else never  // This is quicker than `remove`.
}

// Rolls back every entry, and returns the structure as it was given.
pub fn UndoStack.into_structure(take self) -> S {
  var stack = take self
  while stack.entries.size > 0 { _ = stack.pop() }
  take stack.structure
}

// The items that have been added to the structure and not rolled back, in the order of adding.
pub spec fn UndoStack.held(self) -> [S.Item] { items_of(@entries) }

// This avoids `map`, which the prover can't follow when it gives a list of `()`.
pub spec fn items_of<Item: Owned, Tag: Owned>(entries: [Entry<Item, Tag>]) -> [Item] {
  claim result.size == entries.size
  claim every at, entry in entries { identical(result[at], entry.item) }

  entries.flat_map(entry => [entry.item])
}
