import ./samples { Line, generated_report, report_of, sample_layout }

fn spell(today: Str, earlier: Str = "") -> List<Text> {
  models = models_of(sample_layout(), report_of(earlier).records)
  encode_all(report_of(today).records, models).map(chars => chars.utf8_lossy())
}

test "records, worked by hand" {
  fuel = "fuel vehicle=T2 litres=800"
  expect spell(fuel) == ["045Zo1"]
  expect spell("fuel vehicle=T2 litres=798", earlier: fuel) == ["0A06"]
  expect spell("fuel litres=low", earlier: fuel) == ["0402low;"]
  expect spell(fuel, earlier: fuel) == ["0A"]
  expect spell("urgent {fuel}", earlier: fuel) == ["09"]
}

test "each record finds its own model, though the order has changed" {
  (first, second) = ("remark note=first", "remark note=second")
  expect spell("{second}\n{first}", earlier: "{first}\n{second}") == ["0E", "1B"]
}

test "the widest change fits" {
  (low, high) = ("fuel litres=-999999999999999999", "fuel litres=999999999999999999")
  (earlier, today) = each((low, high), (high, low))
  (models, record) = (report_of(earlier).records, report_of(today).records[0])
  expect decode(encode(0, record, models, 0), models).record == record
}

test "an earlier report never makes a record longer" (today: List<Line>, earlier: List<Line>) {
  records = generated_report(today).records
  in_full = encode_all(records, models_of(sample_layout(), []))
  shortened = encode_all(records, models_of(sample_layout(), generated_report(earlier).records))
  for index, chars in shortened { expect chars.size <= in_full[index].size }
}

test "a missing model, a value too many and a number out of range are refused" {
  chars = each("", "09", "04000", "04------------7")
  expect decode(chars, models_of(sample_layout(), [])) fails Malformed {}
}
