// What a game would show a player for their program. That's its error, or else "accepted".

import turret { Builder }
import ./shorthand { assembled }

fn verdict<T, E: Shown>(attempt: fn() -> T fails E) -> Text {
  _ = attempt() catch error { return "{error}" }
  "accepted"
}

pub fn bytes_verdict(bytes: [u8]) -> Text { verdict(() => turret.verify(bytes)) }

pub fn text_verdict(text: Str) -> Text { verdict(() => assembled(text).verify()) }

// This is about the calls, and not whether the program is safe. If they give no bytes, `verify`
// has to fail in the same way.
pub fn calls_verdict(program: Builder) -> Text {
  shown = verdict(() => program.bytes())
  if shown != "accepted" { expect verdict(() => program.verify()) == shown }
  shown
}
