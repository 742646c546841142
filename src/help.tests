import ./diagram { Diagram }

test "the examples have no flags" {
  text = examples.map(((example, _)) => example.replace("...", "bye to server")).join("\n")
  expect Diagram.new(text).flags.is_empty()
}
