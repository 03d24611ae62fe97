// Closes roads in three ways, in a network that only knows how to open one and undo that.

import rollback { Lifetime, PriorityQueue, Question, Queue }

import ./network { Network, Road }

fn show_timeline() {
  Console.print("Roads open and close in known years. Can you drive from town 0 to town 2?")
  roads = [
    Lifetime { item: Road { a: 0, b: 1 }, from: 1950, until: 1980 },
    Lifetime { item: Road { a: 1, b: 2 }, from: 1960 },
    Lifetime { item: Road { a: 0, b: 2 }, from: 1995 },
  ]

  questions = [1955, 1970, 1980, 2000].map(year => Question { at: year, about: (0, 2) })
  var towns = Network.new(3)
  answers =
    rollback.answer_timeline(edit towns, roads, questions, (then, (a, b)) => then.connects(a, b))
  for index, question in questions {
    Console.print("  in {question.at}: {if answers[index] { "yes" } else { "no" }}")
  }
}

fn show_queue() {
  Console.print("Roads close in the order that they opened.")
  var roads = Queue.new(Network.new(3))
  for town in 0..3 { roads.push(Road { a: town, b: (town + 1) % 3 }) }
  while roads.pop() is some(road) { report_closure(road, roads.structure()) }
}

fn show_priority_queue() {
  Console.print("The road with the least traffic closes first.")
  var roads = PriorityQueue<Network>.new(Network.new(3))
  roads.push(Road { a: 0, b: 1 }, priority: 900)
  roads.push(Road { a: 1, b: 2 }, priority: 40)
  roads.push(Road { a: 2, b: 0 }, priority: 300)
  while roads.pop() is some(road) { report_closure(road, roads.structure()) }
}

fn report_closure(road: Road, towns: Network) {
  Console.print(
    "  closing {road.a}-{road.b} leaves {towns.group_count.with_noun("group", "groups")}"
  )
}

fn main() {
  show_timeline()
  show_queue()
  show_priority_queue()
}
