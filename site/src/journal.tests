import ./sketches { duck_at, names, sketch }

const small = sketch(1, ["...", "1.0", ".#."])

test "a pond's name reads back" (name: PondName) { expect PondName.parse(name.slug()) == name }

test "nonsense names no pond" {
  expect PondName.parse(each("", "lake", "lake-0", "lake--1", "sea-1", "lake-1000000")) is none
}

test "notes read back, and a pond still counts as solved after it's started over" {
  var journal = Journal(), notes = Notes(small)
  notes.toggle_arrow(duck_at("B1", :west))
  notes.place(duck_at("B1", :east))
  journal.write(PondName {}, small, notes)
  expect journal.notes_on(PondName {}, small) == notes
  expect journal.notes_on(PondName { number: 2 }, small) == Notes(small)
  journal.write(PondName {}, small, Notes(small))
  expect journal.solved_count(:puddle) == 1 and journal.solved_count(:lake) == 0
}

test "saved ducks that couldn't be there are dropped" {
  journal = json.decode<Journal>(`{"sheets": {"puddle-1": {"ducks": ["A2n", "?", "C3e", "C3w"]}}}`)
  expect names(journal.notes_on(PondName {}, small).ducks) == ["C3 east"]
}
