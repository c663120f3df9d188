// What's safe for a game to show.

// A line feed isn't printable, so such a text is one line.
pub spec fn is_printable(text: Str) -> Bool {
  every byte in text.bytes { ' ' <= byte <= '~' }
}
