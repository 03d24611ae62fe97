#!/bin/sh
# Releases and runs another project whose items are `()`. An importer may have to prove the
# package's claims again for its own items, and the prover treats `()` unlike other types.
set -eu

. test/support/importing.sh
start_project

cat > main.stet <<'STET'
import local/rollback { Queue, Undoable }

type Counter { count: Int = 0 }

Counter is Undoable {
  fn add(edit self, _item: ()) { @count += 1 }
  fn roll_back(edit self) { @count -= 1 }
}

fn main() {
  var queue = Queue.new(Counter {})
  for _ in 0..3 { queue.push(()) }
  queue.pop()
  Console.print("{queue.size()} {queue.structure().count}")
}
STET

stet prove
stet release main.stet
test "$(out/main)" = "2 2"
