import random
import ./generator { Level }
import ./pond_names { PondNumber }

test "each duck waits, and then sets off the way that it faces" {
  puzzle = generator.generate(:puddle, 1)
  var swim = Swim(puzzle.pond, puzzle.flock)
  for _ in 0..10 { swim.advance(0.1) }
  expect swim.swimmers.map(duck => duck.at) == puzzle.flock.map(duck => center(duck.cell))
  for _ in 0..12 { swim.advance(0.1) }
  for i, duck in puzzle.flock {
    travel = swim.swimmers[i].at - center(duck.cell)
    expect (travel / travel.length() - ahead(duck.heading)).length() < 0.01
  }
}

test "the flock keeps swimming, off the bank and out of the reeds" {
  puzzle = generator.generate(each(Level.puddle, Level.lake, Level.marsh), each(1..=3))
  size = F64(puzzle.pond.size)
  var swim = Swim(puzzle.pond, puzzle.flock)
  var traveled = List.filled(puzzle.flock.size, 0.0)
  for _ in 0..600 {
    before = copy swim.swimmers
    swim.advance(0.1)
    for i, duck in swim.swimmers {
      traveled[i] += (duck.at - before[i].at).length()
      expect 0.25 < duck.at.x < size - 0.25 and 0.25 < duck.at.y < size - 0.25
      expect puzzle.pond.reeds.all(reed => (duck.at - center(reed)).length() > 0.5)
    }
  }

  expect traveled.all(cells => cells > 15.0)
  expect swim.ripples.size <= 2 * 17 * puzzle.flock.size
}

test "the first duck comes to a lure" {
  puzzle = generator.generate(:puddle, 1)
  lure = Point(each(0.8, 4.2), 4.2)
  var swim = Swim { ..Swim(puzzle.pond, puzzle.flock), lure }
  for _ in 0..200 { swim.advance(0.1) }
  expect (swim.swimmers[0].at - lure).length() < 1.0
}

// A clump of reeds is drawn on mud that reaches this far from its middle.
const clump_radius = 0.38

// Walks out from where a ripple began to points along its arc, and finds how near to reeds that
// comes.
fn nearest_reeds(pond: Pond, ripple: Ripple) -> F64 {
  var nearest = 9.0
  for reed in pond.reeds.map(center).filter(reed => (reed - ripple.at).length() < 1.6) {
    for turn in -2..=2 {
      way = Point.toward(ripple.angle + ripple_half_arc * F64(turn) / 2.0) * ripple.radius()
      for step in 1..=8 {
        nearest = min(nearest, (ripple.at + way * (F64(step) / 8.0) - reed).length())
      }
    }
  }

  nearest
}

test "the first puddle's trails don't go through its reeds" {
  puzzle = generator.generate(:puddle, 1)
  var swim = Swim(puzzle.pond, puzzle.flock), nearest = 9.0
  for _ in 0..100 {
    swim.advance(0.1)
    for ripple in swim.ripples { nearest = min(nearest, nearest_reeds(puzzle.pond, ripple)) }
  }

  expect clump_radius < nearest < 0.5
}

test "reeds stop any trail, and open water stops none" (
  level: Level,
  number: PondNumber,
  seed: u32,
) {
  set_time_limit(120s)
  puzzle = generator.generate(level, number)
  pond = puzzle.pond
  var swim = Swim(pond, puzzle.flock), rng = random.new(seed)
  if rng.below(2) == 0 { swim.lure = rng.choice(pond.reeds).map(center) }
  while swim.age < 6.0 {
    seconds = 0.02 + 0.08 * rng.float()
    spreading = swim.ripples.map(ripple => Ripple { ..ripple, age: ripple.age + seconds })
    swim.advance(seconds)
    for ripple in swim.ripples { expect nearest_reeds(pond, ripple) > clump_radius }
    for gone in spreading.filter(ripple => not swim.ripples.has(ripple)) {
      expect gone.age >= ripple_life or nearest_reeds(pond, gone) < 0.5
    }
  }

  expect not swim.ripples.is_empty()
}
