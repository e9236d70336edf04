test "a layout is read, whatever its comments and spacing" {
  text = "# ours\r\nlimit 140\r\n\r\nrecord fuel urgent\n\ttank choice a b\n litres   number 1\n"
  fields: List<Field> = [
    Field { name: "tank", format: :choice(["a", "b"]) },
    Field { name: "litres", format: :number(1) },
  ]
  expect Layout.parse(text)
    == Layout { limit: 140, kinds: [Kind { name: "fuel", priority: :urgent, fields }] }
}

fn refusal(text: Str) -> Text {
  _ = Layout.parse(text) catch problem { return problem.message }
  "accepted"
}

test "a mistake in a layout is named, with its line" {
  expect refusal("limit 32\nrecord a routine") == "accepted"
  expect refusal("limit 31").starts_with("line 1: expected 'limit' and a number")
  expect refusal("limit 40\n\nlimit 50") == "line 3: the limit is given twice"
  expect refusal("limit 40") == "there's no line such as 'record fuel routine'"
  expect refusal("record a routine") == "there's no line such as 'limit 160'"
  expect refusal("x text") == "line 1: a field has to follow a 'record' line"
  expect refusal("record a") == "line 1: expected 'record', a name and a priority"
  expect refusal("record a soon").starts_with("line 1: the priority has to be")
  expect refusal("record urgent urgent") == "line 1: a record can't be called 'urgent'"
  expect refusal("record a urgent\nrecord a urgent") == "line 2: there are two records called 'a'"
  expect refusal("record a urgent\nx text\nx time") == "line 3: there are two fields called 'x'"
  expect refusal("record a urgent\nx=y text") == "line 2: a name can't have = or # in it"

  format = each("", "choice", "number 19", "number -1", "float")
  expect refusal("record a urgent\nx {format}").starts_with("line 2: expected 'text', 'time'")
}
