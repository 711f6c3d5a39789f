import random { Rng }
import ./generator { Level }
import ./pond_names { PondNumber }
import ./puzzle { Puzzle }
import ./sketches { cell_at, duck_at, names, sketch }
import ./tutor { Tutor }

const corner = sketch(2, ["1.1.", "....", "0.#.", "...."])

test "a duck is pointed out by a pad on each arm" {
  notes = Notes(corner)
  need = needs.all(corner, notes)[0]
  lesson = Lesson.of(:deduce(:only_source(need, duck_at("B2", :south))), corner, notes)
  expect lesson.nudge.starts_with("One duck sends an arm to C1 and its other arm to A1.")
  expect lesson.reason.starts_with("A1 still needs 1 arm, and only the gold arrow can supply it.")
  expect names(lesson.sources) == ["B2 south"] and names(lesson.blocked) == ["B2 east"]
}

test "a pairing names both pads, or the number of ducks" {
  notes = Notes(corner)
  [first, second, flock] = needs.all(corner, notes) else panic("two pads are waiting")
  pair = Lesson.of(:deduce(:same_source(first, second, [duck_at("B2", :west)])), corner, notes)
  expect pair.pads == [cell_at("A1"), cell_at("C1")] and names(pair.rejects) == ["B2 west"]
  expect pair.reason.starts_with("Whichever gold arrows supply A1 will fill C1 too.")

  count = Lesson.of(:deduce(:same_source(first, Need { ..flock, missing: 1 }, [])), corner, notes)
  expect count.reason.starts_with("A1 still needs 1 arm, with 1 duck left to place.")
}

test "a what-if shows the supposed duck and the sources that it spoils" {
  notes = Notes(corner)
  [starved, need, _] = needs.all(corner, notes) else panic("two pads are waiting")
  lesson = Lesson.of(
    :deduce(:what_if(need, duck_at("D2", :east), Need { ..starved, sources: [] })),
    corner,
    notes,
  )
  expect names(lesson.rejects) == ["D2 east"] and names(lesson.sources) == ["B2 south"]
  expect lesson.reason.contains("D2 faced east. It would fill C1.")
    and lesson.reason.contains("supply A1")
}

// Follows hints to the end, has the tutor check each lesson, and returns the kinds that it met.
fn check_lessons(puzzle: Puzzle, take notes: Notes) -> List<Text> {
  var kinds = List<Text>()
  while not notes.is_solution(puzzle.pond) {
    hint = hints.choose(puzzle, notes) else panic("there's no hint")
    checker = Tutor {
      pond: puzzle.pond,
      ducks: notes.ducks,
      arrows: notes.arrows,
      flock: puzzle.flock,
    }

    kinds.push(checker.check(Lesson.of(hint, puzzle.pond, notes)))
    hint.follow(edit notes)
  }

  kinds
}

// A player's notes partway through, with up to two mistakes. Some lessons only come up once nearly
// all the wrong arrows have gone, so this often leaves few.
fn half_done(puzzle: Puzzle, edit rng: Rng) -> Notes {
  var notes = Notes(puzzle.pond)
  wrong = notes.arrows.filter(arrow => not puzzle.flock.has(arrow))
  notes.rub_out(rng.sample(wrong, wrong.size - (wrong.size >> rng.below(7))))
  notes.rub_out(rng.sample(puzzle.flock, rng.below(2)))
  for duck in rng.sample(puzzle.flock, rng.below(puzzle.flock.size)) { notes.place(duck) }
  for duck in rng.sample(wrong, rng.below(2)) { notes.place(duck) }
  notes
}

test "every lesson's words and marks are true of its pond" {
  set_time_limit(120s)
  var kinds = List<Text>(), rng = random.new(1)
  for level in Level.all {
    // In Marshes 26 and 150, a supposed duck reaches the very pad that it starves.
    for number in [1, 2, 3, 4, 26, 150] {
      puzzle = generator.generate(level, number)
      kinds += check_lessons(puzzle, Notes(puzzle.pond))
      for _ in 0..10 { kinds += check_lessons(puzzle, half_done(puzzle, edit rng)) }
    }
  }

  expect Set.of(kinds).keys().sorted() == [
    "a lost arrow",
    "a wrong duck",
    "pairing with a pad",
    "pairing with the flock",
    "supposing",
    "tracing",
  ]
}

test "hints finish any pond, with true lessons" (level: Level, number: PondNumber, seed: u32) {
  set_time_limit(120s)
  puzzle = generator.generate(level, number)
  var rng = random.new(seed)
  expect check_lessons(puzzle, Notes(puzzle.pond)).size >= level.ducks
  expect not check_lessons(puzzle, half_done(puzzle, edit rng)).is_empty()
}
