import ./sketches { duck_at, names, sketch }

const small = sketch(1, ["...", "1.0", ".#."])

test "a pond's name reads back" (name: PondName) { expect PondName.parse(name.slug()) == name }

test "nonsense names no pond" {
  expect PondName.parse(each("", "lake", "lake-0", "lake--1", "sea-1", "lake-1000000")) is none
}

test "notes read back, and a pond still counts as solved after it's started over" {
  var journal = Journal(), notes = Notes(small)
  notes.toggle_arrow(duck_at("B1", :west))
  notes.place(duck_at("B1", :east))
  journal.write(PondName {}, small, notes)
  expect journal.notes_on(PondName {}, small) == notes
  expect journal.notes_on(PondName { number: 2 }, small) == Notes(small)
  journal.write(PondName {}, small, Notes(small))
  expect journal.solved_count(:puddle) == 1 and journal.solved_count(:lake) == 0
}

test "saved ducks that couldn't be there are dropped" {
  journal = json.decode<Journal>(`{"sheets": {"puddle-1": {"ducks": ["A2n", "?", "C3e", "C3w"]}}}`)
  expect names(journal.notes_on(PondName {}, small).ducks) == ["C3 east"]
}

// Players' browsers hold text like this, so it has to go on meaning the same.
test "a journal is saved in the form that it always has been" {
  text = `{"sheets":{"lake-12":{"ducks":["B1e"],"rubbed_out":["A1n","C1s","C3w"],"was_solved":true}},"recent":["lake-12"]}`
  name = PondName { level: :lake, number: 12 }
  var journal = Journal(), notes = Notes(small)
  notes.rub_out([duck_at("A1", :north), duck_at("C1", :south), duck_at("C3", :west)])
  notes.place(duck_at("B1", :east))
  journal.visit(PondName { level: :lake, number: 11 })
  journal.visit(name)
  journal.write(name, small, notes)
  expect json.encode(journal) == text
  expect json.decode<Journal>(text).notes_on(name, small) == notes
}

test "a pond with all its ducks isn't counted as solved if one is wrong" {
  var journal = Journal(), notes = Notes(small)
  notes.place(duck_at("B1", :north))
  journal.write(PondName {}, small, notes)
  expect journal.solved_count(:puddle) == 0
}
