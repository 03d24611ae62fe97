#!/bin/sh
# Uses the package as another project would: adds it, and then proves, tests, builds and runs.
#
# An importer may have to prove the package's claims again, for its own types: if it has a claim of
# its own, or if a `pub` function here has a `proved require`. So the package can pass its own
# proofs and still break a program whose times or priorities are floats.
set -eu

. test/support/importing.sh
start_project

cat > main.stet <<'STET'
import local/rollback { BadTimeline, Handle, Lifetime, PriorityQueue, Question, Queue, Undoable }

type Guests { names: List<Text> = [] }

Guests is Undoable {
  fn add(edit self, name: Text) { @names.push(copy name) }
  fn roll_back(edit self) { @names.pop() }
}

fn Guests.list(self) -> Text { "[{@names.sorted().join(" ")}]" }

data Closed {}

fn guests_at<Time: Ordered + Copy>(from: Time, until: Time, times: [Time]) -> Text {
  stays = [
    Lifetime<Text, Time> { item: "ann", from, until },
    Lifetime<Text, Time> { item: "bo", from },
  ]

  questions = times.map(at => Question<(), Time> { at, about: () })
  var guests = Guests {}
  answers = rollback.answer_timeline(edit guests, stays, questions, (then, _) => {
    if then.names.is_empty() { fail Closed {} }
    then.list()
  }) catch failure {
    return match failure {
      BadTimeline(why) => "{why}"
      Closed(_) => "closed"
    }
  }

  answers.join(" ")
}

fn first_to_leave<Priority: Ordered + Owned>(take high: Priority, take low: Priority) -> Text {
  var guests = PriorityQueue<Guests, Priority>.new(Guests { names: ["host"] })
  guests.push("ann", high)
  guests.push("bo", low)
  if guests.lowest_priority() is none or guests.is_empty() { return "nobody" }
  "{guests.pop() else "nobody"} {guests.structure().list()} {guests.into_structure().list()}"
}

unique type Ticket { name: Text }
type Door { guests: Guests = Guests {} }

Door is Undoable {
  fn add(edit self, ticket: Ticket) { @guests.add(ticket.name) }
  fn roll_back(edit self) { @guests.roll_back() }
}

// Neither the items nor the priorities can be copied here. The handles are both keys and values.
fn renew_and_withdraw<Priority: Ordered + Owned>(priority_for: fn(Int) -> Priority) -> Text {
  var tickets = PriorityQueue<Door, Priority>.new(Door {})
  var handles = Map<Text, Handle>(), names = Map<Handle, Text>()
  for turn, name in ["ann", "bo", "cy"] {
    handle = tickets.push(Ticket { name }, priority_for(turn))
    handles[name] = handle
    names[handle] = name
  }

  [ann, bo, _] = handles.values() else return "lost"
  if ann == bo or not tickets.change_priority(ann, priority_for(9)) { return "not renewed" }
  is_later = tickets.priority_of(ann) is some(priority) and priority == priority_for(9)
  withdrawn = tickets.withdraw(bo) else return "not withdrawn"
  popped = tickets.pop() else return "empty"
  left = tickets.structure().guests.list()
  "{names.get(ann) else "nobody"} {is_later} {withdrawn.name} {popped.name} {left}"
}

// A ticket can't be copied, so the one that a dead handle turns away has to come back.
fn change_names() -> Text {
  var tickets = PriorityQueue<Door>.new(Door {})
  ann = tickets.push(Ticket { name: "ann" }, 1)
  tickets.push(Ticket { name: "bo" }, 1)
  :swapped(left, cy) = tickets.swap(ann, Ticket { name: "cy" }) else return "not swapped"
  :not_waiting(unused) = tickets.swap(ann, Ticket { name: "di" }) else return "swapped twice"
  _ = tickets.swap(cy, unused)
  popped = tickets.pop() else return "empty"
  "{left.name} {popped.name} {tickets.structure().guests.list()}"
}

// This claim rests on the package's.
fn oldest_of(first: Text, second: Text) -> Text? {
  claim result == first

  var guests = Queue.new(Guests {})
  guests.push(first)
  guests.push(second)
  guests.pop()
}

// So does this one, though its query edits a variable.
fn numbered(questions: [Question<Text>]) -> List<Text> {
  claim succeeds and result.size == questions.size

  var guests = Guests {}, asked = 0
  rollback.answer_timeline(edit guests, List<Lifetime<Text>>(), questions, (_, topic) => {
    asked += 1
    "{topic} {asked}"
  })
}

// This one takes `makes_sense` at its word, for a time that has several parts.
fn is_answered(from: (Int, F64), until: (Int, F64), questions: [Question<(), (Int, F64)>]) -> Bool {
  claim result == rollback.makes_sense([Lifetime { item: "ann", from, until }], questions)

  var guests = Guests {}
  stays = [Lifetime<Text, (Int, F64)> { item: "ann", from, until }]
  _ = rollback.answer_timeline(edit guests, stays, questions, (_, _) => ()) catch _ { return false }
  true
}

test "a handle works until its guest is withdrawn, swapped out or popped" {
  var guests = PriorityQueue<Guests>.new(Guests {})
  ann = guests.push("ann", priority: 10)
  bo = guests.push("bo", priority: 20)
  expect guests.change_priority(ann, 25) and guests.lowest_priority() == 20
  expect guests.withdraw(bo) == "bo" and guests.priority_of(bo) is none

  :swapped(_, cy) = guests.swap(ann, "cy") else panic("ann had already left")
  expect guests.priority_of(cy) == 25 and guests.priority_of(ann) is none
  expect guests.pop() == "cy" and guests.swap(cy, "di") == :not_waiting("di")
}

fn main() {
  now = Clock.now()
  Console.print(guests_at(1, 3, [3, 1]))
  Console.print(guests_at(0.5, 1.5, [1.5, 0.5]))
  Console.print(guests_at(now, now + 1h, [now + 1h, now]))
  Console.print(guests_at<List<F64>>([0.5], [0.5, 1.0], [[0.5, 1.0], [0.5, 0.0]]))
  Console.print(guests_at(0.5, 1.5, [0.0]))
  Console.print(guests_at(0.5, 1.5, [0.0 / 0.0]))
  Console.print(first_to_leave(2, 1))
  Console.print(first_to_leave(0.5, -0.5))
  Console.print(first_to_leave(now + 1h, now))
  Console.print(first_to_leave<(F64, Text)>((0.5, "pear"), (0.5, "fig")))
  Console.print(first_to_leave<[F64; 2]>([0.5, 2.0], [0.5, 1.0]))
  Console.print(renew_and_withdraw<Moment>(hours => now + 1h * hours))
  Console.print(renew_and_withdraw<Text>(row => "row {row}"))
  Console.print(change_names())
  Console.print(oldest_of("ann", "bo") else "nobody")
  questions = [Question<Text> { at: 2, about: "late" }, Question<Text> { at: 1, about: "early" }]
  Console.print(numbered(questions).join(", "))
  Console.print("{is_answered((1, 0.5), (2, 0.5), [])} {is_answered((1, 0.0 / 0.0), (2, 0.5), [])}")
}
STET

stet prove
stet test
stet build main.stet -o guests
./guests > printed
diff - printed <<'PRINTED'
[bo] [ann bo]
[bo] [ann bo]
[bo] [ann bo]
[bo] [ann bo]
closed
question 0 has a time that isn't a number
bo [ann host] [host]
bo [ann host] [host]
bo [ann host] [host]
bo [ann host] [host]
bo [ann host] [host]
ann true bo cy [ann]
ann true bo cy [ann]
ann di [bo]
ann
late 2, early 1
true false
PRINTED
