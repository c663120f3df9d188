import ../../tests/shorthand { assembled }

// Lists the slots that are reserved at each pause. Here " / " stands for a line feed. The text
// follows lines that put an enemy in slots 0 and 1, a truth value in 2 and a number in 3.
fn reserved_slots(text: Str) -> List<List<Int>> {
  start =
    "push 0 / scan idle / duplicate / store 0 / store 1 / push_true / store 2 / push 5 / store 3"
  find(assembled("{start} / {text} / halt / idle: / halt").verify())
    .map(pause => List.filled_by(slot_count, slot => slot).filter(slot => pause.reserves(slot)))
}

test reserved_slots {
  "load 0 / health"                           => []
  "wait"                                      => [[]]
  "wait / load 0 / fire / load 2 / invert"    => [[0, 2], [2]]
  "wait / load 3 / load 3 / add"              => [[]]
  "wait / load 0 / load 1 / same_enemy"       => [[0, 1]]
  "load 2 / store 31 / wait / load 31 / jump_if idle" => [[31]]
  "wait / load 1 / store 0 / load 0 / health" => [[1]]
  "wait / load 0 / store 9 / load 2 / drop"   => [[]]
  "wait / load 0 / store 9 / wait / load 9 / speed" => [[0], [9]]
  "wait / load 0 / load 1 / swap / health"    => [[0]]
  "wait / load 0 / load 1 / over / health"    => [[0]]
  "wait / load 0 / load 1 / over / drop / health" => [[1]]
  "wait / load 0 / duplicate / drop / health" => [[0]]
  "wait / load 0 / load 3 / scan a / health / halt / a:" => [[]]
  "wait / load 0 / load 3 / scan a / halt / a: / health" => [[0]]
  "wait / push_true / jump_if idle / load 0 / health" => [[0]]
  "wait / halt / load 0 / health"             => [[]]
  "wait / jump idle / load 0 / health"        => [[]]
  "a: / load 0 / fire / load 1 / store 0 / wait / jump a" => [[1], [0, 1]]
}

test "a value is followed at the bottom of a full stack" {
  text = "wait / load 0{" / load 1".repeat(31)}{" / drop".repeat(31)} / health"
  expect reserved_slots(text) == [[0]]
}

test "a value is followed through every slot, one lap of a loop at a time" {
  filling = List.filled_by(32, slot => "load 0 / store {slot}").join(" / ")
  shifting = List.filled_by(31, slot => "load {slot + 1} / store {slot}").join(" / ")
  expect reserved_slots("{filling} / a: / load 0 / fire / {shifting} / jump a")
    == [List.filled_by(31, slot => slot + 1)]
}

test "a pause is found just at its own offset" {
  pauses = find(loader.load([30, 7, 0, 30, 31, 30]))
  expect List.filled_by(8, offset => offset).filter(offset => pause_at(pauses, offset) is not none)
    == [1, 4, 6]
}
