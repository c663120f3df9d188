import ../builder { Builder }
import ../running/steps { Step }

fn kind_of(step: Step) -> Text { "{step}".cut('(').0 }

test "a loop that scores each enemy and keeps the best takes five steps" {
  (position, enemy, score, best, best_score) = (u8(0), u8(1), u8(2), u8(3), u8(4))
  var code = Builder()
  for slot in [position, best_score] {
    code.push(0)
    code.store(slot)
  }

  code.label("next")
  code.load(position)
  code.scan("done")
  code.op(:duplicate)
  code.store(enemy)
  code.op(:health)
  for measure in [Op.distance, Op.speed] {
    code.load(enemy)
    code.op(measure)
    code.push(7)
    code.op(:multiply)
    code.op(:subtract)
  }

  code.store(score)
  for slot in [best_score, score] { code.load(slot) }
  code.op(:less)
  code.jump_unless("skip")
  for (from, to) in [(score, best_score), (enemy, best)] {
    code.load(from)
    code.store(to)
  }

  code.label("skip")
  code.load(position)
  code.push(1)
  code.op(:add)
  code.store(position)
  code.jump("next")
  code.label("done")
  code.op(:halt)
  expect translate(code.verify()).steps.map(kind_of)
    == ["assign", "assign", "scan", "measure", "assign", "choose_two", "jump", "halt"]
}

// Swaps take the most steps for their size, and the arms here are also jumped into.
test "the longest program's steps and costs fit in 16 bits" {
  var code = Builder()
  for _ in 0..2 { code.op(:is_loaded) }
  has_arms = each(true, false)
  while code.offset() < max_translated_size - 25 {
    (inside, end) = ("inside {code.offset()}", "end {code.offset()}")
    if has_arms {
      code.op(:is_loaded)
      code.jump_if(inside)
      code.op(:is_loaded)
      code.jump_if(end)
    }

    code.label(inside)
    for _ in 0..16 { code.op(:swap) }
    code.label(end)
  }

  code.op(:halt)
  expect translate(code.verify()).steps.size < 6 * max_translated_size
}
