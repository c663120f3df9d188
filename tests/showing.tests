// How an error shows the words that a stranger wrote.

import turret { Builder, LabelError, TextError }

fn complaint(text: Str) -> Text {
  _ = turret.assemble(text).verify() catch error { return "{error}" }
  "accepted"
}

fn label_complaint(program: Builder) -> Text {
  _ = program.bytes() catch problem { return "{problem}" }
  "none"
}

test "a character outside printable ASCII is shown by its number" {
  expect complaint("halt\u{1b}[2J") == `at line 1: "halt<U+001B>[2J" isn't an instruction`
  expect complaint("push\u{a0}1") == `at line 1: "push<U+00A0>1" isn't an instruction`
  expect complaint("halt 😀") == `at line 1: this line should end before "<U+1F600>"`
  expect complaint("\u{0}\u{1f}!~\u{7f}\u{10ffff}")
    == `at line 1: "<U+0000><U+001F>!~<U+007F><U+10FFFF>" isn't an instruction`
}

test "a word is cut after 40 characters, however many bytes they take" {
  (letter, shown) = each(("x", "x"), ("é", "<U+00E9>"))
  expect complaint(letter.repeat(40)) == "at line 1: \"{shown.repeat(40)}\" isn't an instruction"
  expect complaint(letter.repeat(41)) == "at line 1: \"{shown.repeat(40)}...\" isn't an instruction"
}

test "a word of a million letters is cut" {
  expect complaint("x".repeat(1_000_000))
    == "at line 1: \"{"x".repeat(40)}...\" isn't an instruction"
}

test "a slot's name of a million letters is cut" {
  text = "load {"a".repeat(1_000_000)}\nhalt"
  expect turret.assemble(text).bytes() == [4, 0, 31]
  expect complaint(text)
    == "at line 1: slot {"a".repeat(40)}... isn't set, to the same type, on every path to here"
}

test "a builder's label is shown in the same way" {
  (name, shown) = each(("a\nb", "a<U+000A>b"), ("a b", "a b"))
  var program = Builder()
  program.jump(name)
  expect label_complaint(program) == "there's no label called \"{shown}\""
}

test "a game reads the word whole, and as it was written" {
  word = each("halt\u{1b}[2J", "é".repeat(41))
  expect turret.assemble(word) fails TextError { reason: :unknown_instruction(word), .. }

  var program = Builder()
  program.jump(word)
  expect program.bytes() fails LabelError.missing(word)
}
