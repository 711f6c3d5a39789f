import random
import ./grid { Cell, Heading }
import ./model
import ./pond { Pad }
import ./sketches { duck_at, names, sketch }

test "a pond with one answer is accepted" {
  pond = sketch(1, ["...", "1.1", ".#."])
  expect Puzzle.of(pond, :pairing)?.flock == [duck_at("B1", :north)]
  expect Puzzle.of(pond, :tracing) is none
}

test "a pond is rejected if a duck could be turned" {
  expect Puzzle.of(sketch(1, ["...", "1..", ".#."]), :supposing) is none
}

test "a pond is rejected if a duck could be moved" {
  expect Puzzle.of(sketch(1, ["...", "1.1", "..."]), :supposing) is none
}

test "a pond is rejected if a duck could hide where no pad feels it" {
  expect Puzzle.of(sketch(2, ["...", "1.0", ".#."]), :supposing) is none
}

test "a pond with no answer is rejected" {
  expect Puzzle.of(sketch(1, ["...", "2.0", ".#."]), :supposing) is none
  expect Puzzle.of(sketch(0, ["...", "1.0", ".#."]), :supposing) is none
}

test "an accepted pond has one answer when every flock is tried" (seed: u32) {
  var rng = random.new(seed)
  var pond = Pond { size: 5, reeds: [], pads: [], duck_count: rng.between(1, 3) }
  var cells = pond.cells()
  rng.shuffle(edit cells)
  flock = cells[..pond.duck_count].map(cell => Duck { cell, heading: Heading.all[rng.below(4)] })
  pond.reeds = cells[3..6]
  pond.pads = cells[6..20].map(cell => Pad { cell, number: 0 })
  for at, arms in model.counts(pond, flock) { pond.pads[at].number = arms }

  if Puzzle.of(pond, :supposing) is some(puzzle) {
    expect names(puzzle.flock) == names(flock)
    expect model.answers(pond).size == 1
  }
}
