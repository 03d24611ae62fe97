// The structures that test/costs.stet counts with. They do little else, so that the times that it
// measures are the package's own.

import rollback { Undoable }

pub data Work { additions: Int = 0, rollbacks: Int = 0 }

pub fn Work.since(self, earlier: Work) -> Work {
  Work { additions: @additions - earlier.additions, rollbacks: @rollbacks - earlier.rollbacks }
}

// Keeps the running totals of any items, and counts the calls that it gets.
pub data Tally { totals: List<Int> = [0], work: Work = Work {} }

pub Tally is Undoable {
  fn add(edit self, item: Int) {
    @totals.push(@total() + item)
    @work.additions += 1
  }

  fn roll_back(edit self) {
    @totals.pop()
    @work.rollbacks += 1
  }
}

pub fn Tally.total(self) -> Int { @totals[@totals.size - 1] }

// Also counts each item's additions, so its items have to be numbered from 0.
pub data ItemTally { tally: Tally, times_added: List<Int> }

pub fn ItemTally.new(item_count: Int) -> ItemTally {
  ItemTally { tally: Tally {}, times_added: List.filled(item_count, 0) }
}

pub ItemTally is Undoable {
  fn add(edit self, item: Int) {
    @tally.add(item)
    @times_added[item] += 1
  }

  fn roll_back(edit self) { @tally.roll_back() }
}

pub fn ItemTally.total(self) -> Int { @tally.total() }

pub fn ItemTally.most_additions(self) -> Int { @times_added.max() else 0 }
