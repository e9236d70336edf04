// Why the lines of a reply say what they should, and read back.
part of reply

spec fn is_item_for(item: [u8], span: Span) -> Bool {
  not item.has(',') and span_in(item) == (Int(span.first), Int(span.last))
}

proof fn span_reads_back(span: Span) {
  claim is_item_for(decimal(span.first) + "-" + decimal(span.last), span)
  claim if span.first == span.last { is_item_for(decimal(span.first), span) }
}

proof fn one_span_is_asked_for(code: Code, item: [u8], span: Span) {
  require is_item_for(item, span)

  spec line = "NEED " + code.chars() + " " + item
  claim is_need(line, code)
  claim every part: Count {
    asks_for(line, code, part) == (span.first <= part <= span.last)
  }
}

proof fn one_more_is_asked_for(line: [u8], code: Code, item: [u8], span: Span) {
  require is_need(line, code) and is_item_for(item, span)

  spec longer = line + "," + item
  claim is_need(longer, code)
  claim every part: Count {
    asks_for(longer, code, part) == (asks_for(line, code, part) or span.first <= part <= span.last)
  }

  parts_join(line[11..], ',', item)
}

proof fn words_of_reply(line: [u8], code: Code) {
  claim if is_ack(line, code) { line.word_list() == ["ACK", code.chars()] }
  claim if is_full(line, code) { line.word_list() == ["FULL", code.chars()] }
  claim if is_need(line, code) { line.word_list() == ["NEED", code.chars(), line[11..]] }

  first_word(code.chars(), [])
  first_word("ACK", code.chars())
  first_word("FULL", code.chars())
  if is_need(line, code) {
    numbers = line[11..]
    list_is_one_word(numbers)
    first_word(numbers, [])
    first_word("NEED", code.chars() + " " + numbers)
  }
}

proof fn list_is_one_word(numbers: [u8]) {
  require is_list(numbers)
  claim is_word(numbers) and not numbers.has('=')
  decreases numbers.size

  end = numbers.find_or_end(',')
  if end < numbers.size { list_is_one_word(numbers[end + 1..]) }
}
