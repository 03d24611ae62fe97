# rollback

A Stet package that gives removal to a structure that can only add an item and undo its latest addition.
