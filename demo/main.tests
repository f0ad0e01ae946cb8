test "the demo quotes no more than its plans carry" {
  expect main() == 0
  lines = Console.print.calls.map(call => call.args.t)
  expect lines[0] == "Every demand gets 66.5%. No plan can beat 66.7%."
  expect lines.has("That costs 150, and carries 103.3%.")
}
