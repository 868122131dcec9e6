fn step_for(wanted: Id?, receipt: Receipt, held: Str?) -> Step {
  var found = Found {}
  if held is some(hash) { found.files["etna.png"] = hash }
  step("etna.png", wanted, receipt, found)
}

test "a file with the right bytes is kept, and a missing one is written" {
  var receipt = Receipt()
  if each(false, true) { receipt.push(each("a", "b")) }
  expect step_for("b.png", receipt, "b") == :keep("b")
  expect step_for("b.png", receipt, none) == :write("b.png", none)
  expect step_for(none, receipt, none) == :forget
}

test "only a file that matches its receipt is replaced or removed" {
  expect step_for("b.png", ["a"], "a") == :write("b.png", "a")
  expect step_for(none, ["a", "b"], "b") == :remove("b")
  expect step_for("b.png", ["a"], "edited") == :avoid("etna.png")
  expect step_for(none, ["a"], "edited") == :forget
}

test "a file that can't be read keeps its receipt" {
  var found = Found {}
  path = "compare/etna/main.png"
  if each(false, true) { found.unreadable.add(path) } else { found.failures["compare"] = "denied" }
  wanted: Id? = if each(false, true) { "b.png" } else { none }
  expect step(path, wanted, ["a"], found).receipt(path, ["a"], found) == ["a"]
}
