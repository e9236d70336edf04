// What proofs need to know about splitting text into words.

pub spec fn is_word(text: [u8]) -> Bool {
  text.size > 0 and every char in text { char is not ' ' | '\t' | '\n' | '\r' | 12 }
}

pub proof fn first_word(word: [u8], rest: [u8]) {
  require is_word(word)
  claim word.word_list() == [word]
  claim (word + " " + rest).word_list() == [word] + rest.word_list()

  line = word + " " + rest
  prove word.word_start(0) == 0 and word.word_end(1) == word.size
  prove line.word_start(0) == 0 and line.word_end(1) == word.size
  prove line[word.size..] == " " + rest and line[..word.size] == word
  space_is_skipped(rest)
}

proof fn space_is_skipped(text: [u8]) {
  claim (" " + text).word_list() == text.word_list()

  (spaced, start) = (" " + text, text.word_start(0))
  prove spaced.word_start(0) == start + 1
  if start < text.size {
    end = text.word_end(start + 1)
    prove spaced.word_end(start + 2) == end + 1
    prove spaced[end + 1..] == text[end..] and spaced[start + 1..end + 1] == text[start..end]
  }
}

pub proof fn words_are_words(text: [u8]) {
  claim every word in text.word_list() { is_word(word) }
  decreases text.size

  start = text.word_start(0)
  if start < text.size { words_are_words(text[text.word_end(start + 1)..]) }
}
