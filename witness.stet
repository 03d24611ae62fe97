// Generic code can't see what a structure holds, so it can't make a claim about that. A witness
// tells a proof what's in one kind of structure. proved.stet has one for a plain list.
//
// It isn't a member of Undoable, because a generic importer would then have to prove those claims
// for any answer that the member might give.

import ./rollback { Undoable }

internal trait Witness<S: Undoable> {
  spec look_into(_: S) -> Additions<S.Item>? { none }
}

// `answer_timeline` uses this one, which sees nothing.
internal data NoWitness {}

pub NoWitness is Witness

// What a structure has been given, in order.
internal spec data Additions<Item: Owned> {
  // The items that haven't been rolled back.
  standing: List<Item>,
  // Every item, each time that it was added.
  ever: List<Item>,
}
