import ../../tests/verdicts { text_verdict }

fn forms(text: Str) -> List<Form> { parse(text).map(statement => statement.form) }

test "each statement has its line and its body" {
  text = "wait\n\nroutine a\n# nothing\nend\ndo a\nroutine b\nhalt\nend\n"
  expect parse(text).map(statement => (statement.line, statement.body))
    == [(1, 0), (3, 1), (5, 1), (6, 0), (7, 2), (8, 2), (9, 2)]
}

test "spaces, tabs and carriage returns separate words, and a comment needs no space" {
  expect forms(" \tpush\r7\r\nhalt#é # wait\n\r\n")
    == [:instruction(:push, 7), :instruction(:halt, 0)]
}

test "no word is reserved" {
  expect forms("end:\nroutine end\ndo do\nload halt\njump routine\nend") == [
    :label("end"),
    :routine("end"),
    :do("do"),
    :named_slot(:load, "halt"),
    :jump(:jump, "routine"),
    :end,
  ]
}

test number_in {
  "2147483647"                      => 2_147_483_647
  "-2147483648"                     => -2_147_483_648
  "-0"                              => 0
  "0000000000000000000000000000007" => 7
  "2147483648"                      => none
  "-2147483649"                     => none
  "18446744073709551617"            => none
  "+1"                              => none
  "-"                               => none
  "--1"                             => none
  "-+1"                             => none
  "1_000"                           => none
  "0x10"                            => none
}

test "a line that fits no form" {
  (line, reason) = each([
    ("Halt", `"Halt" isn't an instruction`),
    ("halt\u{c}", `"halt<U+000C>" isn't an instruction`),
    ("top :", `"top" isn't an instruction`),
    ("halt 1", `this line should end before "1"`),
    ("wait\rhalt", `this line should end before "halt"`),
    ("push 1 2 3", `this line should end before "2"`),
    ("top: halt", `this line should end before "halt"`),
    ("end r", `this line should end before "r"`),
    ("store", "store needs an operand"),
    ("do # what", `"do" needs a name`),
    ("routine", `"routine" needs a name`),
    (":", `":" needs a name`),
    ("push +1 2", `"+1" isn't a number from -2147483648 to 2147483647`),
    ("load 32", "there's no slot 32, as the last is 31"),
    ("load 256", `"256" isn't a slot, which is a name or a number from 0 to 31`),
    ("load -1", `"-1" isn't a slot, which is a name or a number from 0 to 31`),
    ("load 1a", `"1a" isn't a slot, which is a name or a number from 0 to 31`),
  ])

  expect text_verdict("wait\n{line}\nHalt") == "at line 2: {reason}"
}

test "a word that isn't a name" {
  (word, shown) = each(("0", "0"), ("1a", "1a"), ("é", "<U+00E9>"), ("a-b", "a-b"), ("a:", "a:"))
  expect text_verdict(each("{word}:", "jump {word}", "do {word}", "routine {word}"))
    == "at line 1: \"{shown}\" isn't a name, which is letters, digits and underscores, with no digit first"
}

test text_verdict {
  "routine a\nroutine b\nend\nend" => `at line 2: routine "b" can't be defined inside another`
  "routine a\nend\nend\nHalt"      => `at line 3: this "end" has no routine`
  "wait\nroutine a\nwait"          => `at line 2: routine "a" has no end`
  "wait\nroutine a\nWait"          => `at line 3: "Wait" isn't an instruction`
}
