import ./sketches { cell_at, duck_at, names, sketch }

test "a pad with one source left gets its duck" {
  pond = sketch(1, ["...", "1.0", ".#."])
  some(:only_source(need, duck)) = next_step(pond, Notes(pond), :tracing) else panic("no duck")
  expect need.pad == cell_at("A2") and duck == duck_at("B1", :east)
}

test "two pads are paired when every source of one reaches the other" {
  // A1 can only be reached from B2, and not facing east, since A3 is full.
  pond = sketch(2, ["1.1.", "....", "0.#.", "...."])
  waiting = needs.all(pond, Notes(pond))
  some(:same_source(_, _, others)) = same_source(waiting[0], waiting[1]) else panic("no pair")
  expect names(others) == ["B2 west", "D2 east", "D2 south"]
  expect same_source(waiting[1], waiting[0]) is none
}

test "a pad with room for another arm isn't paired" {
  pond = sketch(2, ["1.2.", "....", "0.#.", "...."])
  waiting = needs.all(pond, Notes(pond))
  expect same_source(waiting[0], waiting[1]) is none
}

test "a what-if rules out an arrow that would leave a pad with no source" {
  pond = sketch(2, ["1.1.", "....", "0.#.", "...."])
  expect starved_by(pond, Notes(pond), duck_at("D2", :east))?.pad == cell_at("A1")
  expect starved_by(pond, Notes(pond), duck_at("B2", :south)) is none
}

test "no step chooses between two answers" {
  pond = sketch(1, ["#.#", "1#1", "#.#"])
  var notes = Notes(pond)
  notes.rub_out(notes.arrows.filter(arrow => arrow.heading is :east | :west))
  notes.rub_out([duck_at("B1", :south), duck_at("B3", :north)])
  expect next_step(pond, notes, :supposing) is none
}
