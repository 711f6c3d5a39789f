import ./pond_names { PondName }
import ./sketches { duck_at, names, puddle, sketch }

const small = sketch(1, ["...", "1.0", ".#."])

test "notes read back, and a pond still counts as solved after it's started over" {
  var journal = Journal(), notes = Notes(small)
  notes.toggle_arrow(duck_at("B1", :west))
  notes.place(duck_at("B1", :east))
  journal.write(PondName {}, small, Work(notes))
  expect journal.work_on(PondName {}, small).notes == notes
  expect journal.work_on(PondName { number: 2 }, small).notes == Notes(small)
  journal.write(PondName {}, small, Work(Notes(small)))
  expect journal.solved_count(:puddle) == 1 and journal.solved_count(:lake) == 0
}

test "saved ducks that couldn't be there are dropped" {
  journal = json.decode<Journal>(`{"sheets": {"puddle-1": {"ducks": ["A2n", "?", "C3e", "C3w"]}}}`)
  expect names(journal.work_on(PondName {}, small).notes.ducks) == ["C3 east"]
}

// Players' browsers hold text like this, so it has to go on meaning the same.
test "a journal is saved in the form that it always has been" {
  text = `{"sheets":{"lake-12":{"ducks":["B1e"],"rubbed_out":["A1n","C1s","C3w"],"was_solved":true}},"recent":["lake-12"]}`
  name = PondName { level: :lake, number: 12 }
  var journal = Journal(), notes = Notes(small)
  notes.rub_out([duck_at("A1", :north), duck_at("C1", :south), duck_at("C3", :west)])
  notes.place(duck_at("B1", :east))
  journal.visit(PondName { level: :lake, number: 11 })
  journal.visit(name)
  journal.write(name, small, Work(notes))
  expect json.encode(journal) == text
  expect json.decode<Journal>(text).work_on(name, small).notes == notes
}

test "a pond with all its ducks isn't counted as solved if one is wrong" {
  var journal = Journal(), notes = Notes(small)
  notes.place(duck_at("B1", :north))
  journal.write(PondName {}, small, Work(notes))
  expect journal.solved_count(:puddle) == 0
}

// Players' browsers hold text like this too.
test "a trial is saved beside the earlier notes, and reads back" {
  text = `{"sheets":{"puddle-1":{"ducks":["B2n"],"rubbed_out":["E1s"],"was_solved":false,"trial":{"supposed":"D3e","ducks":["B2n","D3e"],"rubbed_out":["E1s","A2w"]}}},"recent":[]}`
  var journal = Journal(), work = Work(Notes(puddle))
  work.play(puddle, :place(duck_at("B2", :north)))
  work.play(puddle, :toggle_arrow(duck_at("E1", :south)))
  work.play(puddle, :suppose(duck_at("D3", :east)))
  work.play(puddle, :toggle_arrow(duck_at("A2", :west)))
  journal.write(PondName {}, puddle, work)
  expect json.encode(journal) == text
  expect json.decode<Journal>(text).work_on(PondName {}, puddle) == work

  work.end_trial(puddle, :keep)
  journal.write(PondName {}, puddle, work)
  expect journal.work_on(PondName {}, puddle) == work
}

test "a saved trial that doesn't build on the earlier notes is dropped, and they're kept" {
  trial = each(
    `{"supposed":"?","ducks":["B2n","D3e"],"rubbed_out":["E1s"]}`,
    `{"supposed":"B2n","ducks":["B2n","D3e"],"rubbed_out":["E1s"]}`,
    `{"supposed":"D3e","ducks":["B2n"],"rubbed_out":["E1s"]}`,
    `{"supposed":"D3e","ducks":["B2w","D3e"],"rubbed_out":["E1s"]}`,
    `{"supposed":"D3e","ducks":["B2n","D3e"],"rubbed_out":[]}`,
  )

  text = `{"sheets":{"puddle-1":{"ducks":["B2n"],"rubbed_out":["E1s"],"trial":` + trial + `}}}`
  work = json.decode<Journal>(text).work_on(PondName {}, puddle)
  expect work.trial is none and names(work.notes.ducks) == ["B2 north"]
  expect not work.notes.arrows.has(duck_at("E1", :south))
}
