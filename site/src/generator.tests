import codec
import sha256
import ./model
import ./sketches { names, rows_of }

test "every pad shows the count that walking the hidden arms gives" {
  level = each(Level.puddle, Level.pond, Level.lake, Level.marsh)
  puzzle = generate(level, each(1..=6))
  expect puzzle.pond.size == level.size and puzzle.flock.size == level.ducks
  expect Set.of(puzzle.pond.reeds).size == level.reeds
  expect model.counts(puzzle.pond, puzzle.flock) == puzzle.pond.pads.map(pad => Int(pad.number))
  expect puzzle.pond.pads.all(pad => not puzzle.pond.reeds.has(pad.cell))
}

test "trying every flock finds only the hidden one" {
  set_time_limit(120s)
  puzzle = generate(each(Level.puddle, Level.pond, Level.lake), each(1..=3))
  expect model.answers(puzzle.pond).map(flock => names(flock)) == [names(puzzle.flock)]
}

test "moving or turning any duck changes a clue" {
  puzzle = generate(each(Level.puddle, Level.pond, Level.lake, Level.marsh), each(7..=9))
  clues = model.counts(puzzle.pond, puzzle.flock)
  for duck in puzzle.flock {
    others = puzzle.flock.filter(other => other != duck)
    for moved in puzzle.pond.possible_ducks() {
      if moved == duck or others.any(other => other.cell == moved.cell) { continue }
      expect model.counts(puzzle.pond, others + [moved]) != clues
    }
  }
}

test "the harder levels need their harder steps" {
  number = each(1..=3)
  expect Puzzle.of(generate(:lake, number).pond, :tracing) is none
  expect Puzzle.of(generate(:marsh, number).pond, :pairing) is none
}

fn rows(level: Level, number: Int) -> Text { rows_of(generate(level, number).pond) }

// Saved games and shared links name a pond by its number. If this test or the next fails, they'd
// open other ponds than they did, so mend the code and leave the answers as they are.
test rows {
  :puddle, 1       => "010.. ...## 102.. ..110 011.1"
  :puddle, 999_999 => ".2#0. ....0 .1... 1...0 .2#1."
  :pond, 1         => "#..... 10#0.. .1.2.0 1.21.. 1...10 0.2.#1"
  :pond, 999_999   => "...0.. 0#1.1. ..#.#. 1012.1 ...1.0 .0.110"
  :lake, 3         => ".1#.0#. .#..10. ..1...2 .....3. ..1..#1 .1..... ..0#120"
  :lake, 999_999   => "0.1.111 ...2.1. ....... #1.11## 0..2#1. .1.0... ......#"
  :marsh, 1        => "...2.11#0 ..1...0.2 ..#..21.0 ..2#21..2 ....#.0.# ...#01210 .2...1.1. .#...0... .....#..0"
  :marsh, 999_999  => ".....3... ##0.3...1 .1.2#..0. 2#.13...1 ...#.#21. 0.....1.. .....11.# ......... ...0.0.#."
}

// A small change to the solver only alters a few ponds, so this sums up a level's first `count`.
fn fingerprint(level: Level, count: Int) -> Text {
  ponds = List.filled_by(count, i => generate(level, i + 1).pond)
  clues = ponds.map(pond => "{pond.duck_count} {rows_of(pond)}").join("\n")
  codec.hex(sha256.sha256(clues)[..8])
}

test "a pond's number always gives the same pond" {
  set_time_limit(120s)
  expect fingerprint(:puddle, 200) == "b940aae5d8ae048d"
  expect fingerprint(:pond, 200) == "23790ae317c3d467"
  expect fingerprint(:lake, 100) == "d85adcff3dfddca0"
  expect fingerprint(:marsh, 40) == "c9a9accdeb98ad24"
}

test "even the smallest ponds don't soon repeat" {
  expect Set.of(List.filled_by(40, i => generate(:puddle, i + 1).pond.pads)).size == 40
}
