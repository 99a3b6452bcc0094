// The values that `node` takes, where a, b and c are set as in each of the rows.
fn outputs(node: Node, rows: [Str]) -> Text {
  inputs = ["a", "b"].map(name => Node.truth_table(name, [], [false]))
  network = Network.new(inputs + [node])
  var text = ""
  for row in rows {
    text.add(if network.rules[2].next(row.bytes.map(digit => digit == '1')) { "1" } else { "0" })
  }

  text
}

test "a threshold node compares its weighted inputs with its level" {
  node = Node.threshold("c", [("a", 3), ("b", -2)], 1)
  expect outputs(node, ["000", "010", "100", "110"]) == "0011"
}

test "a tie turns a node on, turns it off or leaves it" {
  rows: List<Str> = ["100", "101"]
  expect outputs(Node.threshold("c", [("a", 1)], 1), rows) == "11"
  expect outputs(Node.threshold("c", [("a", 1)], 1, tie: :off), rows) == "00"
  expect outputs(Node.threshold("c", [("a", 1)], 1, tie: :keep), rows) == "01"
}

test "the largest weights don't overflow" {
  (most, least) = (Int.max_value(), Int.min_value())
  high = Node.threshold("c", [("a", most), ("b", most)], most, tie: :off)
  low = Node.threshold("c", [("a", least), ("b", least)], least)
  expect outputs(high, ["100", "110"]) == "01"
  expect outputs(low, ["100", "110"]) == "10"
}

test "a table's last input changes fastest" {
  rows: List<Str> = ["000", "010", "100", "110"]
  expect outputs(Node.truth_table("c", ["a", "b"], [false, true, false, false]), rows) == "0100"
  expect outputs(Node.truth_table("c", ["b", "a"], [false, true, false, false]), rows) == "0010"
}

test "tabulate makes the table that one would write out" {
  expect Node.tabulate("c", ["a", "b"], on => on[0] and not on[1])
    == Node.truth_table("c", ["a", "b"], [false, false, true, false])
  expect Node.tabulate("c", [], _ => true) == Node.truth_table("c", [], [true])
}

test "a network with a mistake is refused" {
  a = Node.threshold("a", [], 0)
  expect Network.new([a, a]) fails :repeated_node("a")
  expect Network.new([Node.threshold("a", [("b", 1)], 0)]) fails :unknown_input(Link {
    node: "a",
    input: "b",
  })

  expect Network.new([a, Node.threshold("b", [("a", 1), ("a", 2)], 0)]) fails :repeated_input(Link {
    node: "b",
    input: "a",
  })

  expect Network.new([Node.truth_table("a", ["a"], [true, true, true])]) fails :wrong_table_size(
    TableSize { node: "a", inputs: 1, outputs: 3 }
  )
}

test "a table with too many inputs to count its rows is refused" {
  names = List.filled_by(64, i => "n{i}")
  huge = Node.truth_table("huge", names.map(name => name[..]), [true])
  expect Network.new(
    names.map(name => Node.threshold(name, [], 0)) + [huge]
  ) fails :wrong_table_size(TableSize { node: "huge", inputs: 64, outputs: 1 })
}

test "a state's nodes can be named" {
  network = Network.new(["a", "b", "c"].map(name => Node.threshold(name, [], 0)))
  expect network.names_on([true, false, true]) == ["a", "c"]
}
