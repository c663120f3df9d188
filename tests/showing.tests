// How an error shows the words that a stranger wrote, and how a place shows its `do` lines.

import turret { Builder, LabelError, Place, TextError, TextReason }
import ./verdicts { calls_verdict, text_verdict }

test "a character outside printable ASCII is shown by its number" {
  expect text_verdict("halt\u{1b}[2J") == `at line 1: "halt<U+001B>[2J" isn't an instruction`
  expect text_verdict("push\u{a0}1") == `at line 1: "push<U+00A0>1" isn't an instruction`
  expect text_verdict("halt 😀") == `at line 1: this line should end before "<U+1F600>"`
  expect text_verdict("\u{0}\u{1f}!~\u{7f}\u{10ffff}")
    == `at line 1: "<U+0000><U+001F>!~<U+007F><U+10FFFF>" isn't an instruction`
}

test "a word is cut after 40 characters, however many bytes they take" {
  (letter, shown) = each(("x", "x"), ("é", "<U+00E9>"))
  expect text_verdict(letter.repeat(40)) == "at line 1: \"{shown.repeat(40)}\" isn't an instruction"
  expect text_verdict(letter.repeat(41))
    == "at line 1: \"{shown.repeat(40)}...\" isn't an instruction"
}

test "a word of a million letters is cut" {
  expect text_verdict("x".repeat(1_000_000))
    == "at line 1: \"{"x".repeat(40)}...\" isn't an instruction"
}

test "a slot's name of a million letters is cut" {
  text = "load {"a".repeat(1_000_000)}\nhalt"
  expect turret.assemble(text).bytes() == [4, 0, 31]
  expect text_verdict(text)
    == "at line 1: slot {"a".repeat(40)}... isn't set, to the same type, on every path to here"
}

test "a builder's label is shown in the same way" {
  (name, shown) = each(("a\nb", "a<U+000A>b"), ("a b", "a b"), ("\u{feff}a", "<U+FEFF>a"))
  var program = Builder()
  program.jump(name)
  expect calls_verdict(program) == "there's no label called \"{shown}\""
}

test "a game reads the word whole, and as it was written" {
  word = each("halt\u{1b}[2J", "é".repeat(41))
  expect turret.assemble(word) fails TextError { reason: :unknown_instruction(word), .. }

  var program = Builder()
  program.jump(word)
  expect program.bytes() fails LabelError.missing(word)
}

// Each reason that has a word in it.
fn reasons_with(word: Str) -> List<TextReason> {
  [
    :unknown_instruction(word),
    :extra_word(word),
    :not_a_number(word),
    :not_a_slot(word),
    :not_a_name(word),
    :needs_name(word),
    :nested_routine(word),
    :unended_routine(word),
    :label(:missing(word)),
    :label(:repeated(word)),
    :missing_routine(word),
    :repeated_routine(word),
    :no_slot_left(word),
    :leads_back(word, "a"),
    :leads_back("a", word),
    :unset_named_slot(word),
    :nothing_after_label(word),
  ]
}

fn plainly_shown(character: Char) -> Text {
  code = Int(character)
  if 32 <= code <= 126 { return "{character}" }

  digits = [20, 16, 12, 8, 4, 0].map(shift => "{Char("0123456789ABCDEF"[(code >> shift) & 15])}")
  "<U+{digits.join("").trim_prefix("0").trim_prefix("0")}>"
}

test "every reason shows any word by the same rule" (
  start: List<Char>,
  padding: u8,
  end: List<Char>,
) {
  characters = start + List.filled(padding % 42, Char('x')) + end
  shown = characters.first_items(40).map(character => plainly_shown(character)).join("")
    + if characters.size > 40 { "..." } else { "" }
  expect reasons_with(Text.from_chars(characters)).map(reason => "{reason}")
    == reasons_with("WORD").map(reason => "{reason}".replace("WORD", shown))
}

// Each routine from r1 on does the next, and the last one fires at nothing.
fn chain(depth: Size) -> Text {
  var text = "do r1\nhalt\n"
  for n in 1..depth { text.add("routine r{n}\ndo r{n + 1}\nend\n") }
  text + "routine r{depth}\nfire\nend"
}

const underflow = "this needs more values than the stack has"

test "a place shows eight do lines" {
  expect text_verdict(chain(8))
    == "at line 25 (from line 22, from line 19, from line 16, from line 13,"
      + " from line 10, from line 7, from line 4, from line 1): {underflow}"
}

test "of nine do lines, the middle one is left out" {
  expect text_verdict(chain(9))
    == "at line 28 (from line 25, from line 22, from line 19, from line 16, 1 more,"
      + " from line 10, from line 7, from line 4, from line 1): {underflow}"
}

test "a place with 30,000 do lines is short, and a game can read them all" {
  shown = "line 90001 (from line 89998, from line 89995, from line 89992, from line 89989,"
    + " 29992 more, from line 10, from line 7, from line 4, from line 1)"
  assembly = turret.assemble(chain(30_000))
  place = try assembly.place(0)
  expect "{place}" == shown
  expect place.do_lines == List.filled_by(30_000, index => 89_998 - 3 * index)
  expect assembly.verify() fails error
    and error.place == place
    and "{error}" == "at {shown}: {underflow}"
}

test "any place shows its four innermost and outermost do lines, and counts the rest" (
  line: Size,
  do_lines: List<Size>,
) {
  var parts = do_lines.map(number => "from line {number}")
  if parts.size > 8 {
    parts.remove_range(4, parts.size - 4)
    parts.insert(4, "{do_lines.size - 8} more")
  }

  expect "{Place { line, do_lines }}"
    == if parts.is_empty() { "line {line}" } else { "line {line} ({parts.join(", ")})" }
}
