// Times the forecast of a network whose 32,769 states wander for about 100,000 updates. A test
// can't, since its clock is simulated.

import settle { Network, Node, Options, Start }

fn main() -> u8 {
  names = List.filled_by(14, at => "n{at}")
  flipping = names.map(name => Node.threshold(name, [(name, -1), ("p", -1), ("q", -1)], 0))
  p = Node.threshold("p", names.map(name => (name[..], 1)) + [("q", -1), ("p", 15)], 14)
  q = Node.threshold("q", names.map(name => (name[..], -1)) + [("p", -1), ("q", 15)], 0)
  network = Network.new(flipping + [p, q])

  began = Clock.monotonic()
  start = Start { off: ["p", "q"], rest: :unknown }
  forecast = settle.forecast(network, Options { update: :one_at_a_time }, start)
  took = Clock.monotonic() - began
  Console.print("{forecast}\nIt took {took}.")
  if took <= 10s and forecast.coverage is :complete(_) { 0 } else { 1 }
}
