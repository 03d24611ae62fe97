// A union-find of towns, which is the classic structure that can undo but can't remove. It joins by
// size, and doesn't compress paths, so that each addition is one small change to undo.

import rollback { Undoable }

pub data Road { a: Size, b: Size }

pub type Network {
  parents: List<Size>,
  sizes: List<Size>,
  // For each road, the root that it put beneath another, or none if its towns were already joined.
  joins: List<Size?>,
  pub readonly group_count: Size,
}

pub fn Network.new(town_count: Size) -> Network {
  Network {
    parents: List<Size>.filled_by(town_count, town => town),
    sizes: List<Size>.filled(town_count, 1),
    joins: [],
    group_count: town_count,
  }
}

pub Network is Undoable {
  fn add(edit self, road: Road) {
    var small = @root(road.a), large = @root(road.b)
    if small == large { return @joins.push(none) }
    if @sizes[small] > @sizes[large] { swap(edit small, edit large) }
    @parents[small] = large
    @sizes[large] += @sizes[small]
    @group_count -= 1
    @joins.push(small)
  }

  fn roll_back(edit self) {
    join = @joins.pop() else panic("only an addition is rolled back")
    small = join else return
    @sizes[@parents[small]] -= @sizes[small]
    @parents[small] = small
    @group_count += 1
  }
}

pub fn Network.connects(self, a: Size, b: Size) -> Bool { @root(a) == @root(b) }

fn Network.root(self, town: Size) -> Size {
  var root = town
  while @parents[root] != root { root = @parents[root] }
  root
}
