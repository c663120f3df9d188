// What a layout's offsets and links have to satisfy, for writing and tracing to stay in bounds.

part of layout

// Each routine only does earlier ones.
spec fn are_sound(routines: [Span]) -> Bool {
  every position, span in routines { span.is_sound(routines, position) }
}

spec fn Span.is_sound(self, routines: [Span], count: Int) -> Bool {
  tile(@pieces, @size, routines) and every piece in @pieces { piece.fits(@size, routines, count) }
}

// Whether the pieces lie end to end over `size` bytes, and each has at least one.
spec fn tile(pieces: [Piece], size: Int, routines: [Span]) -> Bool {
  start_at(pieces, 0, size) == 0 and every index, piece in pieces {
    piece.start < piece.end(routines)
      and piece.end(routines) == start_at(pieces, index + 1, size)
      and piece.end(routines) <= size
  }
}

spec fn start_at(pieces: [Piece], index: Int, size: Int) -> Int {
  if 0 <= index < pieces.size { pieces[index].start } else { size }
}

spec fn Piece.end(self, routines: [Span]) -> Int {
  @start + match @content {
    :instruction(op, _) | :jump(op, _) => 1 + op.operand.size
    :do(link) => size_at(routines, link.routine)
  }
}

spec fn Piece.holds(self, offset: Int, routines: [Span]) -> Bool {
  @start <= offset < @end(routines)
}

spec fn size_at(routines: [Span], position: Int) -> Int { routines.get(position)?.size else 0 }

// Whether a piece stays within `size` bytes if it jumps, and the first `count` routines if it's a
// `do`.
spec fn Piece.fits(self, size: Int, routines: [Span], count: Int) -> Bool {
  match @content {
    :instruction(_, _) => true
    :jump(_, target) => target <= size
    :do(link) => link.routine < count and link.is_in(routines)
  }
}

spec fn Link.is_in(self, routines: [Span]) -> Bool {
  @source <= @routine < routines.size
    and routines[@source].size == routines[@routine].size
    and not routines[@source].only_does_another()
}

spec fn Span.only_does_another(self) -> Bool { @pieces.size == 1 and @pieces[0].content is :do(_) }

spec fn are_in(links: [Link?], routines: [Span]) -> Bool {
  every found in links {
    if found is some(link) { link.is_in(routines) }
  }
}

// Whether these are the offsets of a body's first few items.
spec fn are_starts(starts: [Offset], body: Body, links: [Link?], routines: [Span]) -> Bool {
  0 < starts.size <= body.items.size + 1
    and starts[0] == 0
    and (every start in starts { start <= starts[starts.size - 1] })
    and every index in 0..starts.size - 1 {
      starts[index + 1] == starts[index] + size_of(body.items[index].action, links, routines)
    }
}

spec fn size_of(action: resolver.Action, links: [Link?], routines: [Span]) -> Int {
  match action {
    :instruction(op, _) | :jump(op, _) => 1 + op.operand.size
    :do(done) if links.get(done) is some(some(link)) => size_at(routines, link.routine)
    :do(_) => 0
  }
}

spec fn Copying.fits(self, size: Int, routines: [Span]) -> Bool {
  @source < routines.size
    and @start < @start + routines[@source].size <= size
    and not routines[@source].only_does_another()
}

// The most copies that writing these can take, with those inside them.
spec fn work_in(pending: [Copying], routines: [Span]) -> Int {
  pending.sum(copying => max(2 * size_at(routines, copying.source) - 1, 0))
}

// The most work that a span's first `count` pieces can add. Each adds at least 1 less than twice
// its size, and an instruction at least 2 less.
spec fn Span.work_before(self, count: Int) -> Int {
  has_instruction = count > 0 and @pieces.size > 0 and @pieces[0].content is not :do(_)
  2 * start_at(@pieces, count, @size) - count - Int(has_instruction)
}
