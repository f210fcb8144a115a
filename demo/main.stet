// Tracks the open connections of a server's clients.

import tally { Tally }

fn print_standings(title: Str, connections: Tally<Text>) {
  Console.print(title)
  for bucket in connections.descending() {
    clients = bucket.keys().list().join(", ")
    Console.print("  {bucket.size.with_noun("client", "clients")} at {bucket.count}: {clients}")
  }
}

fn main() {
  var connections = Tally<Text>.new()
  for client in ["ann", "bo", "ann", "cy", "bo", "ann", "di"] { connections.increment(client) }
  print_standings("After seven connections:", connections)

  // Ann now ties with Bo, who was at two first.
  connections.decrement("ann")
  if connections.leaders().first() is some(client) {
    Console.print("Ann hangs up once, so the busiest is {client}.")
  }

  gone = connections.lower_all()
  Console.print("Everyone loses one connection, which leaves none for {gone.join(" and ")}.")
  print_standings("In the end:", connections)
}
