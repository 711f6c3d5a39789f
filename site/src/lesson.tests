import ./sketches { cell_at, duck_at, names, sketch }

const corner = sketch(2, ["1.1.", "....", "0.#.", "...."])

test "a duck is pointed out by a pad on each arm" {
  notes = Notes(corner)
  need = needs.all(corner, notes)[0]
  lesson = Lesson.of(:deduce(:only_source(need, duck_at("B2", :south))), corner, notes)
  expect lesson.nudge.starts_with("One duck sends an arm to C1 and its other arm to A1.")
  expect lesson.reason.starts_with("A1 still needs 1 arm, and only the gold arrow can supply it.")
  expect names(lesson.sources) == ["B2 south"] and names(lesson.blocked) == ["B2 east"]
}

test "a pairing names both pads, or the number of ducks" {
  notes = Notes(corner)
  [first, second, flock] = needs.all(corner, notes) else panic("two pads are waiting")
  pair = Lesson.of(:deduce(:same_source(first, second, [duck_at("B2", :west)])), corner, notes)
  expect pair.pads == [cell_at("A1"), cell_at("C1")] and names(pair.rejects) == ["B2 west"]
  expect pair.reason.starts_with("Whichever gold arrows supply A1 will fill C1 too.")

  count = Lesson.of(:deduce(:same_source(first, Need { ..flock, missing: 1 }, [])), corner, notes)
  expect count.reason.starts_with("A1 still needs 1 arm, with 1 duck left to place.")
}

test "a dead end shows the supposed duck and the sources that it spoils" {
  notes = Notes(corner)
  [starved, need, _] = needs.all(corner, notes) else panic("two pads are waiting")
  lesson = Lesson.of(
    :deduce(:dead_end(need, duck_at("D2", :east), Need { ..starved, sources: [] })),
    corner,
    notes,
  )
  expect names(lesson.rejects) == ["D2 east"] and names(lesson.sources) == ["B2 south"]
  expect lesson.reason.contains("D2 faced east. It would fill C1.")
    and lesson.reason.contains("supply A1")
}
