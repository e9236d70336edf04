// What proofs need to know about splitting text into words.

pub spec fn is_word(text: [u8]) -> Bool {
  text.size > 0 and every char in text { char is not ' ' | '\t' | '\n' | '\r' | 12 }
}

pub proof fn first_word(word: [u8], rest: [u8]) {
  require is_word(word)
  claim word.word_list() == [word]
  claim (word + " " + rest).word_list() == [word] + rest.word_list()
}

pub proof fn words_are_words(text: [u8]) {
  claim every word in text.word_list() { is_word(word) }
  decreases text.size

  start = text.word_start(0)
  if start < text.size { words_are_words(text[text.word_end(start + 1)..]) }
}
