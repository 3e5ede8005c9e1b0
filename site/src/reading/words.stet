// Finds a word in a label or a value, other than inside a longer word.

// The text and the word are in lower case.
pub fn has_word(text: Str, word: Str) -> Bool {
  text.bytes.find_all_bytes(word).any(at => is_whole(text, at, at + word.size))
}

// What comes before the word, if the text ends with it in either case.
pub fn before_word(text: Str, word: Str) -> Str? {
  trimmed = text.trim_end()
  last = trimmed.last_bytes(word.size)
  start = trimmed.size - last.size
  if last.bytes.equals_no_case_ascii(word) and is_whole(trimmed, start, trimmed.size) {
    trimmed[..start]
  } else {
    none
  }
}

fn is_whole(text: Str, start: Int, end: Int) -> Bool {
  [start - 1, end].all(beside => text.get(beside)?.is_letter() != true)
}

expect has_word("pre-gain2", "gain") and not has_word("against a bargain", "gain")
expect before_word("1500 V/g AT ", "at") == "1500 V/g "
expect before_word(each("flat", "at 5", "é", "±t", ""), "at") is none
