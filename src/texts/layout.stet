// Works out where each line's bytes go, and writes them.
//
// A short text can ask for 2^60 copies of a routine. So each body is measured just once, and
// nothing is written until the whole is known to fit. A `do` that writes nothing is left out, and a
// chain of routines that each only do the next is crossed in one step. Writing then takes time in
// proportion to the bytes.

part proofs/layout

import ../ops { Offset, Op, max_code_size }
import ./parser { top_level }
import ./resolver { Body }
import ./text_error { Place, TextError, error_at }

// A routine comes after those that it does, and one that's too long for a program isn't here.
pub type Layout { routines: List<Span>, top: Span }
  claim are_sound(@routines) and @top.is_sound(@routines, @routines.size)

// What one body writes. Its offsets count from its own start.
type Span { size: Offset, pieces: List<Piece> }

// A line that writes at least one byte.
type Piece { line: Size, start: Offset, content: Content }

type Content = instruction(Op, operand: i32) | jump(Op, target: Offset) | do(Link)

// Both are positions in `routines`. `source` has the same bytes as `routine`, and is the end of the
// chain if that only does another.
type Link { routine: Size, source: Size }

// `order` has each body's number after those of the routines that it does.
pub fn Layout.new(bodies: [Body], order: [u32]) -> Layout fails TextError {
  proved require resolver.are_linked(bodies)
  proved require every number in order { number < bodies.size }
  claim never panics
  claim terminates

  var routines = List<Span>(), links: List<Link?> = List.filled(bodies.size, none)
  for number in order {
    invariant are_sound(routines) and are_in(links, routines) and links.size == bodies.size

    if number == top_level { continue }

    // Being too long is only an error at the top level.
    span = measure(bodies[number], links, routines) catch _ { continue }
    links[number] = span.link_at(routines.size)
    routines.push(span)
  }

  top = measure(bodies[top_level], links, routines)
  Layout { routines, top }
}

fn Span.link_at(self, position: Size) -> Link {
  source = if @pieces is [only] and only.content is :do(inner) { inner.source } else { position }
  Link { routine: position, source }
}

// `links` is indexed by a body's number, and has none for a routine that's too long.
fn measure(body: Body, links: [Link?], routines: [Span]) -> Span fails TextError {
  proved require are_in(links, routines) and body.fits(body.items.size, links.size)
  claim never panics
  claim if succeeds { result.is_sound(routines, routines.size) }

  // `assemble` passes this error on, and needs this to keep its errors short (see TextError).
  claim if fails error { error.place.do_lines.is_empty() }

  starts = find_starts(body, links, routines)
  var pieces = List<Piece>()
  for index, item in body.items {
    invariant tile(pieces, starts[index], routines)

    if starts[index] == starts[index + 1] { continue }

    content: Content = match item.action {
      :instruction(op, operand) => :instruction(op, operand)
      :jump(op, target) => :jump(op, starts[target])
      :do(done) => :do(links[done] else panic("find_starts refuses a routine with no link"))
    }

    pieces.push(Piece { line: item.line, start: starts[index], content })
  }

  Span { size: starts[body.items.size], pieces }
}

// Returns the offset of each item, and then that of the body's end.
fn find_starts(body: Body, links: [Link?], routines: [Span]) -> List<Offset> fails TextError {
  proved require are_in(links, routines) and body.fits(body.items.size, links.size)
  claim never panics
  claim if succeeds {
    result.size == body.items.size + 1 and are_starts(result, body, links, routines)
  }

  var starts: List<Offset> = [0]
  for index, item in body.items {
    invariant starts.size == index + 1 and are_starts(starts, body, links, routines)

    size = match item.action {
      :instruction(op, _) | :jump(op, _) => 1 + Int(op.operand.size)
      :do(done) => routines[(links[done] else fail too_long_at(item.line)).routine].size
    }

    starts.push(Offset.of(starts[index] + size) else fail too_long_at(item.line))
  }

  starts
}

fn too_long_at(line: Size) -> TextError { error_at(line, :refused(:too_long)) }

pub fn Layout.bytes(self) -> List<u8> {
  claim never panics
  claim terminates
  claim result.size == @top.size

  var bytes = List.filled(@top.size, u8(0)), pending = List<Copying>()
  @write(@top, 0, edit bytes, edit pending)
  while pending.pop() is some(next) {
    invariant bytes.size == @top.size
      and every copying in pending { copying.fits(bytes.size, @routines) }

    // So the loop runs at most twice for each byte.
    decreases work_in(pending, @routines)

    @write(@routines[next.source], next.start, edit bytes, edit pending)
  }

  bytes
}

// A copy of a routine that has yet to be written.
type Copying { source: Size, start: Offset }

// Writes a span's own instructions, and adds the routines that it does to `pending`.
fn Layout.write(self, span: Span, start: Offset, edit bytes: [u8], edit pending: List<Copying>) {
  proved require span.is_sound(@routines, @routines.size)
  proved require start + span.size <= bytes.size <= max_code_size
  proved require every copying in pending { copying.fits(bytes.size, @routines) }
  claim never panics
  claim every copying in pending { copying.fits(bytes.size, @routines) }
  claim if span.size > 0 and not span.only_does_another() {
    work_in(pending, @routines) <= work_in(old pending, @routines) + 2 * span.size - 2
  }

  for index, piece in span.pieces {
    invariant work_in(pending, @routines)
      <= work_in(old pending, @routines) + span.work_before(index)

    at = start + piece.start
    match piece.content {
      :instruction(op, operand) => put(op, operand, at, edit bytes)
      :jump(op, target) => put(op, i32(start + target), at, edit bytes)
      :do(link) => pending.push(Copying { source: link.source, start: at })
    }
  }
}

fn put(op: Op, operand: i32, at: Size, edit bytes: [u8]) {
  bytes[at] = u8(Int(op))
  for index, byte in u32.wrap(operand).le_bytes()[..op.operand.size] {
    bytes[at + 1 + index] = byte
  }
}

// Goes down from the top level, through each `do` that holds the offset. A table of every
// instruction's place could need billions of lines.
pub fn Layout.place(self, offset: Int) -> Place? {
  claim never panics
  claim terminates
  claim (result is not none) == (0 <= offset < @top.size)

  if not 0 <= offset < @top.size { return none }

  var piece = @top.piece_at(offset), rest = offset, do_lines = List<Size>()
  while piece.content is :do(link) {
    invariant piece.fits(max_code_size, @routines, @routines.size) and piece.holds(rest, @routines)
    decreases if piece.content is :do(inner) { inner.routine + 1 } else { 0 }

    do_lines.push(piece.line)
    rest -= piece.start
    piece = @routines[link.routine].piece_at(rest)
  }

  do_lines.reverse()
  Place { line: piece.line, do_lines }
}

fn Span.piece_at(self, offset: Int) -> Piece {
  @pieces[@pieces.partition_point(piece => piece.start <= offset) - 1]
}
