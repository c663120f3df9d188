// Makes a stranger's word safe for a game to show.

const max_characters = 40

// A line feed isn't printable, so such a text is one line.
pub spec fn is_printable(text: Str) -> Bool {
  every byte in text.bytes { ' ' <= byte <= '~' }
}

// Every word or name that an error shows goes through this.
pub fn excerpt(word: Str) -> Text {
  claim never panics
  claim is_printable(result) and result.size <= max_characters * "<U+10FFFF>".size + "...".size

  start = word.first_chars(max_characters)
  var shown = ""
  for done, character in start.char_list() {
    invariant is_printable(shown) and shown.size <= done * "<U+10FFFF>".size

    if character is ' '..='~' {
      shown.push_char(character)
    } else {
      shown.add("<U+{Int(character).hex(4).upper_ascii()}>")
    }
  }

  if start.size < word.size { shown.add("...") }
  shown
}
