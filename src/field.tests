test "a value that's spelled as its format spells it becomes a number" {
  expect Format.number(4).read("-75.1002") == :number(-751_002)
  expect Format.number(2).read("-0.05") == :number(-5)
  expect Format.number(0).read("812") == :number(812)
  expect Format.time.read("00:00") == :number(0)
  expect Format.time.read("23:59") == :number(1439)
  expect Format.choice(["T1", "T2"]).read("T2") == :number(1)
}

test "any other spelling is kept as text" {
  spelling = each("812", "812.50", "+1.0", "-0.0", "01.0", ".5", "", "99999999999999999999.9")
  expect Format.number(1).read(spelling) == :text(spelling)
  expect Format.time.read("24:00") == :text("24:00")
  expect Format.time.read("6:30") == :text("6:30")
  expect Format.choice(["T1"]).read("t1") == :text("t1")
}

test "every number that's spelled is read as that number" (places: Places, number: Number) {
  format = Format.number(places)
  spelling = format.spell(:number(number)) else panic("every number has a spelling")
  expect format.read(spelling) == :number(number)
}

test "a number outside its format has no spelling" {
  expect Format.time.spell(:number(each(-1, 1440))) is none
  expect Format.choice(["T1"]).spell(:number(each(-1, 1))) is none
  expect Format.text.spell(:number(0)) is none
}
