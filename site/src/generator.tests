import ./model
import ./sketches { names, sketch }

test "every pad shows the count that walking the hidden arms gives" {
  level = each(Level.puddle, Level.pond, Level.lake, Level.marsh)
  puzzle = generate(level, each(1..=6))
  expect puzzle.pond.size == level.size and puzzle.flock.size == level.ducks
  expect model.counts(puzzle.pond, puzzle.flock) == puzzle.pond.pads.map(pad => Int(pad.number))
  expect puzzle.pond.pads.all(pad => not puzzle.pond.reeds.has(pad.cell))
}

test "trying every flock finds only the hidden one" {
  set_time_limit(120s)
  puzzle = generate(each(Level.puddle, Level.pond, Level.lake), each(1..=3))
  expect model.answers(puzzle.pond).map(flock => names(flock)) == [names(puzzle.flock)]
}

test "moving or turning any duck changes a clue" {
  puzzle = generate(each(Level.puddle, Level.pond, Level.lake, Level.marsh), each(7..=9))
  clues = model.counts(puzzle.pond, puzzle.flock)
  for duck in puzzle.flock {
    others = puzzle.flock.filter(other => other != duck)
    for moved in puzzle.pond.possible_ducks() {
      if moved == duck or others.any(other => other.cell == moved.cell) { continue }
      expect model.counts(puzzle.pond, others + [moved]) != clues
    }
  }
}

test "the harder levels need their harder steps" {
  number = each(1..=3)
  expect Puzzle.of(generate(:lake, number).pond, :tracing) is none
  expect Puzzle.of(generate(:marsh, number).pond, :pairing) is none
}

// Saved games and shared links name a pond by its number, so the generator has to stay the same.
test "a pond's number always gives the same pond" {
  expect generate(:lake, 3).pond.pads
    == sketch(5, [".1#.0#.", ".#..10.", "..1...2", ".....3.", "..1..#1", ".1.....", "..0#120"]).pads
}

test "even the smallest ponds don't soon repeat" {
  expect Set.of(List.filled_by(40, i => generate(:puddle, i + 1).pond.pads)).size == 40
}
