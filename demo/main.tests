import system { FakeLog, FakeStdout }

test "the demo closes roads in three ways" {
  var stdout = FakeStdout.new()
  code = with Console = edit stdout, Log = FakeLog.new() { main() }
  expect code == 0
  expect stdout.out.utf8_lossy() == """
    Roads open and close in known years. Can you drive from town 0 to town 2?
      in 1955: no
      in 1970: yes
      in 1980: no
      in 2000: yes
    Roads close in the order that they opened.
      closing 0-1 leaves 1 group
      closing 1-2 leaves 2 groups
      closing 2-0 leaves 3 groups
    The road with the least traffic closes first.
      closing 1-2 leaves 1 group
      closing 2-0 leaves 2 groups
      closing 0-1 leaves 3 groups

    """
}

test "a network follows withdrawals and swaps, with a repeated road and one that joins nothing" {
  var roads = PriorityQueue<Network>.new(Network.new(3))
  first = roads.push(Road { a: 0, b: 1 }, priority: 30)
  second = roads.push(Road { a: 0, b: 1 }, priority: 20)
  roads.push(Road { a: 2, b: 2 }, priority: 10)
  expect roads.withdraw(first) == Road { a: 0, b: 1 }
  expect roads.structure().connects(0, 1) and roads.structure().group_count == 2

  expect roads.swap(second, Road { a: 1, b: 2 }) is :swapped(_, _)
  expect roads.structure().connects(1, 2) and not roads.structure().connects(0, 1)

  expect roads.pop() == Road { a: 2, b: 2 } and roads.structure().group_count == 2
  expect roads.pop() == Road { a: 1, b: 2 } and roads.structure().group_count == 3
}
