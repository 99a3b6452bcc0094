// A made-up model of a low mood that keeps itself going, and what could lift it.

import settle { Hold, Network, Node, Options }

fn mood() -> Network {
  Network.new([
    // Stress comes from outside, so it stays as it starts.
    Node.truth_table("stress", ["stress"], [false, true]),
    Node.threshold("worry", [("stress", 1), ("sadness", 1)], 1),
    Node.threshold("insomnia", [("worry", 1)], 1),
    Node.threshold("fatigue", [("insomnia", 2), ("exercise", -1)], 1),
    Node.tabulate("exercise", ["fatigue", "sadness"], on => not on[0] and not on[1]),
    Node.threshold("sadness", [("fatigue", 1), ("worry", 1), ("exercise", -1)], 2),
  ])
}

fn main() {
  network = mood()
  report = settle.explore(network, Options { update: :one_at_a_time })
  Console.print("{report}")

  pattern = report.patterns[0]
  Console.print("\nOne way into the first of those:")
  for state in pattern.route { Console.print("  {network.names_on(state).join(" ")}") }

  Console.print("\nOnce the stress is over:")
  calm = Options { update: :one_at_a_time, holds: [Hold.off("stress")] }
  holds = [Hold.off("insomnia"), Hold.on("exercise"), Hold.on("worry")]
  Console.print("{settle.try_holds(network, calm, holds)}")
}
