// What proofs need to know about splitting text into words.

pub spec fn is_word(text: [u8]) -> Bool {
  text.size > 0 and every char in text { char is not ' ' | '\t' | '\n' | '\r' | 12 }
}

pub proof fn first_word(word: [u8], rest: [u8]) {
  require is_word(word)
  claim word.word_list() == [word]
  claim (word + " " + rest).word_list() == [word] + rest.word_list()
}
