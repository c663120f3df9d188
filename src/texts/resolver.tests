import ../../tests/verdicts { text_verdict }

fn actions(text: Str) -> List<List<Action>> {
  resolve(parser.parse(text)).bodies.map(body => body.items.map(item => item.action))
}

fn order(text: Str) -> List<u32> { innermost_first(resolve(parser.parse(text)).bodies) }

test "a label, a slot and a routine can share a name, and each body has its own labels" {
  expect actions("a:\ndo a\nroutine a\nload a\njump a\na:\nend\nscan a")
    == [[:do(1), :jump(:scan, 0)], [:instruction(:load, 0), :jump(:jump, 2)]]
}

test "a name takes the lowest slot that no earlier name has, and no line gives by number" {
  text = "load b\nload B\nroutine r\nstore 1\nload a\nend\nload b\nload 3"
  names = resolve(parser.parse(text)).names
  expected = Map<Int, Text>.of_pairs([(0, "b"), (2, "B"), (4, "a")])
  for slot in 0..slot_count { expect names.name_of_slot(slot) == expected.get(slot) }
}

test "a routine comes after those that it does" {
  expect order("do b\nroutine a\ndo c\nend\nroutine b\ndo c\ndo a\nend\nroutine c\nend")
    == [3, 1, 2, 0]
}

test text_verdict {
  "x:\nroutine r\njump x\nend"     => `at line 3: there's no label called "x"`
  "jump x\nroutine r\nx:\nend"     => `at line 1: there's no label called "x"`
  "x:\nx:\njump y"                 => `at line 2: there's more than one label called "x"`
  "do r\nx:\nx:"                   => `at line 1: there's no routine called "r"`
  "routine r\nend\nroutine r\nend" => `at line 3: there's more than one routine called "r"`
  "routine r\ndo r\nend"           => `at line 2: doing "r" leads back to "r"`
  "routine r\ndo r\nend\ndo R"     => `at line 4: there's no routine called "R"`
}

test "the earliest do that leads back is named, though a search meets another cycle first" {
  expect text_verdict("routine a\ndo b\nend\nroutine b\ndo b\ndo a\nend")
    == `at line 2: doing "b" leads back to "a"`
}
