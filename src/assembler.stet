// Turns a player's text into bytes.

import ./layout { Layout }
import ./parser
import ./resolver
import ./text_error { TextError }

// A text that has bytes, though they may not be safe.
pub type Assembly { layout: Layout }

pub fn assemble(text: Str) -> Assembly fails TextError {
  script = resolver.resolve(parser.parse(text))
  Assembly { layout: Layout(script.bodies) }
}

// Returns the program's bytes, to save or send. They haven't been verified.
pub fn Assembly.bytes(self) -> List<u8> { @layout.bytes() }
