// Times the worst texts of a megabyte that we could write. It fails if one gets the wrong answer,
// or takes over a second.

import turret
import ../tests/timing { timed }

const megabyte = 1_048_576

data WrongAnswer { job: Text, start: Text }

// All that a game might ask of a text, down to showing a place or an error.
fn answer(text: Str) -> Text {
  assembly = turret.assemble(text) catch error { return "{error}" }
  _ = assembly.verify() catch error { return "{error}" }
  first = assembly.place(0) else panic("an accepted program has a byte")
  "{assembly.bytes().size} bytes from {first}"
}

fn time(job: Str, text: Str, expected_start: Str) {
  timed(job, 1s, () => {
    shown = answer(text)
    if not shown.starts_with(expected_start) {
      fail WrongAnswer { job, start: shown.first_bytes(80) }
    }

    "{text.size} bytes of text"
  })
}

// Adds as many numbered parts between a head and a tail as fit in a megabyte. The tail is given the
// next number.
fn filled(head: Str, part: fn(Int) -> Text, tail: fn(Int) -> Text) -> Text {
  var text: Text = head, count = 0
  while text.size + part(count).size + tail(count + 1).size <= megabyte {
    text.add(part(count))
    count += 1
  }

  text + tail(count)
}

// Each routine from r0 on does the next, `times` times.
fn chain(head: Str, times: Size, last_body: Str) -> Text {
  filled(
    head,
    n => "routine r{n}\n" + "do r{n + 1}\n".repeat(times) + "end\n",
    n => "routine r{n}\n{last_body}\nend\n",
  )
}

// The line above the `end` that a text finishes with.
fn last_in_routine(text: Str) -> Int { text.count("\n") - 1 }

fn time_routines() {
  deepest = chain("do r0\n", 1, "fire")
  line = last_in_routine(deepest)
  time("the deepest refusal", deepest, "at line {line} (from line {line - 3}, from line {line - 6}")

  many_uses = "do r0\n".repeat(65_535)
  time("a long chain for each byte", chain(many_uses, 1, "halt"), "65535 bytes")
  time("doubling nothing", chain("do r0\nhalt\n", 2, "a:"), "1 bytes from line 2")
  time("doubling a byte", chain("do r0\n", 2, "halt"), "at line 1: a program can have at most")
  time("the longest cycle", chain("", 1, "do r0"), `at line 2: doing "r1" leads back to "r0"`)
  time("a long way to a cycle", chain("", 2, "do r20000"), "at line 80002: doing")

  padded = "{many_uses}routine e\nend\nroutine r0\nhalt\n"
  time("empty routines in each copy", filled(padded, _ => "do e\n", _ => "end"), "65535 bytes")
  time("labels in each copy", filled(padded, n => "a{n}:\n", _ => "end"), "65535 bytes")

  large = "halt\nroutine r\n" + "push 0\n".repeat(13_000) + "end\n"
  unused = filled(large, n => "routine r{n}\nwait\ndo r\nend\n", _ => "")
  time("large, unused routines", unused, "1 bytes from line 1")

  growing = filled(
    "do r0\n",
    n => "routine r{n}\nwait\ndo r{n + 1}\nend\n",
    n => "routine r{n}\nhalt\nend\n",
  )
  time(
    "a byte at each depth",
    growing,
    "{growing.count("routine")} bytes from line 3 (from line 1)",
  )
}

fn time_lines() {
  time("the most lines", "\n".repeat(megabyte), "at line 1: the program can run past its end")
  time("the most instructions", "add\n".repeat(megabyte / 4), "at line 65536: a program can")
  time("the most labels", "a:\n".repeat(megabyte / 3), "at line 2: there's more than one")
  time(
    "the most jumps",
    filled("jump b\nb:\nroutine r\na:\n", _ => "jump a\n", _ => "end"),
    "at line 1: nothing comes after",
  )
  time("the most words", "do ".repeat(megabyte / 3), "at line 1: this line should end")
  time("the longest word", "é".repeat(megabyte / 2), `at line 1: "<U+00E9><U+00E9>`)
  time("the longest number", "push {"0".repeat(megabyte - 11)}1\nhalt", "6 bytes from line 1")
  time("far too many lines", "a:\n".repeat(30 * megabyte), "at line 1: a text can have at most")
}

const name_characters = "abcdefghijklmnopqrstuvwxyzABCDEFGHIJKLMNOPQRSTUVWXYZ_0123456789"

// Every name in turn, shortest first. Only the first 53 characters can begin one.
fn short_name(number: Int) -> Text {
  var name = "{Char(name_characters[number % 53])}", rest = number / 53
  while rest > 0 {
    name.push_char(Char(name_characters[(rest - 1) % 63]))
    rest = (rest - 1) / 63
  }

  name
}

// A game may find and show a fault's place in every tick.
fn time_deepest_place() {
  job = "the deepest place"
  text = filled(
    "do a\n",
    n => "routine {short_name(n)}\ndo {short_name(n + 1)}\nend\n",
    n => "routine {short_name(n)}\nhalt\nend",
  )
  assembly = turret.assemble(text)

  var place = turret.Place { line: 1 }, shown = ""
  timed("finding {job}", 500ms, () => {
    for _ in 0..100 {
      place = assembly.place(0) else panic("the program has a byte")
    }

    "{place.do_lines.size} do lines, 100 times"
  })

  timed("showing it", 500ms, () => {
    for _ in 0..100 { shown = "{place}" }
    "100 times"
  })

  depth = text.count("routine")
  if place.do_lines.size != depth or not shown.contains(", {depth - 8} more, ") {
    fail WrongAnswer { job, start: shown.first_bytes(80) }
  }
}

fn main() {
  time_routines()
  time_deepest_place()
  time_lines()
  time("the longest listing", turret.list([u8(31)] + List.filled(65_534, u8(8))), "65535 bytes")
}
