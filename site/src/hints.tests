import random
import ./generator { Level }
import ./sketches { duck_at }

test "a wrong duck is mended first, and then a lost arrow" {
  puzzle = generator.generate(:puddle, 1)
  var notes = Notes(puzzle.pond)
  notes.rub_out([duck_at("B4", :west), duck_at("B4", :east)])
  notes.place(duck_at("B2", :east))
  expect choose(puzzle, notes) == Hint.wrong_duck(duck_at("B2", :east))
  notes.place(duck_at("B2", :north))
  expect choose(puzzle, notes) == Hint.lost_arrow(duck_at("B4", :west))
  notes.place(duck_at("B4", :west))
  expect choose(puzzle, notes) is some(:deduce(_))
}

test "hints finish a pond from any notes, and each one changes something" {
  set_time_limit(120s)
  number = each(1..=4)
  puzzle = generator.generate(each(Level.puddle, Level.pond, Level.lake, Level.marsh), number)
  var rng = random.new(number)
  for mess in 0..8 {
    var notes = Notes(puzzle.pond)
    notes.rub_out(rng.sample(notes.arrows, mess * 6))
    for duck in rng.sample(puzzle.flock, mess / 3) { notes.place(duck) }
    for duck in rng.sample(puzzle.pond.possible_ducks(), mess % 2) { notes.place(duck) }
    while not notes.is_solution(puzzle.pond) {
      before = copy notes
      hint = choose(puzzle, notes) else panic("there's no hint")
      hint.follow(edit notes)
      expect notes != before
    }
  }
}
