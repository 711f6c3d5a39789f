// Makes ponds. `Puzzle.of` has the last word on whether each has exactly one answer.
import random { Rng }
import ./deduction { Skill }
import ./grid { Cell, Duck, Heading }
import ./pond { Pad, Pond, PondSize }
import ./puzzle { Puzzle }

// A level's ponds can be solved with `skill`, and can't be with `too_little`.
pub table Level | title: Str | size: PondSize | ducks: Size | reeds: Size | skill: Skill
    | too_little: Skill? {
  puddle | "Puddle" | 5 | 3 | 2 | :tracing   | none
  pond   | "Pond"   | 6 | 4 | 3 | :tracing   | none
  lake   | "Lake"   | 7 | 5 | 5 | :pairing   | :tracing
  marsh  | "Marsh"  | 9 | 8 | 8 | :supposing | :pairing
}

// The pond has the level's size and ducks, and no clue is out of sight, off the pond or in reeds.
spec fn is_laid_out_for(level: Level, pond: Pond) -> Bool {
  pond.size == level.size
    and pond.duck_count == level.ducks
    and (every pad in pond.pads { pond.contains(pad.cell) and not pond.reeds.has(pad.cell) })
}

// The same level and number always give the same puzzle.
pub fn generate(level: Level, number: Int) -> Puzzle {
  claim is_laid_out_for(level, result.pond)
  claim if level.too_little is some(skill) { Puzzle.of(result.pond, skill) is none }

  // A good pond has long wakes, and reeds that matter. So few puddles do that they'd soon repeat,
  // so of those only the first has to, since it teaches the rules.
  is_choosy = level != :puddle or number == 1
  var rng = random.stream(number, Int(level))
  loop {
    crowded = crowded_puzzle(level, is_choosy, edit rng) else continue
    puzzle = thinned(crowded, level.skill, edit rng)
    if suits(level, puzzle.pond) { return puzzle }
  }
}

fn suits(level: Level, pond: Pond) -> Bool {
  is_too_easy = level.too_little is some(skill) and Puzzle.of(pond, skill) is not none
  is_too_still = pond.pads.count(pad => pad.number == 0) * 5 > pond.pads.size * 2
  not is_too_easy and not is_too_still
}

// Hides a flock among reeds, and covers all the rest of the water with pads.
fn crowded_puzzle(level: Level, is_choosy: Bool, edit rng: Rng) -> Puzzle? {
  claim if result is some(puzzle) { is_laid_out_for(level, puzzle.pond) }

  var pond = Pond { size: level.size, reeds: [], pads: [], duck_count: level.ducks }
  pond.reeds = rng.sample(pond.cells(), level.reeds)
  flock = try scatter_flock(pond, is_choosy, edit rng)
  if is_choosy and not reeds_matter(pond, flock) { return none }

  pond.pads = pond.cells()
    .filter(cell => pond.is_open(cell) and not flock.any(duck => duck.cell == cell))
    .map(cell => Pad { cell, number: pond.arms_at(flock, cell) })
  if not is_every_arm_felt(pond, flock) { return none }
  Puzzle.of(pond, level.skill)
}

fn without_reeds(pond: Pond) -> Pond { Pond { ..pond, reeds: [] } }

// A duck with its tail to the bank makes a dull wake, though one that reeds cut short doesn't.
fn has_room_for_a_wake(pond: Pond, duck: Duck) -> Bool {
  without_reeds(pond).wake(duck).sum(arm => arm.size) * 2 >= pond.size
}

fn are_side_by_side(first: Cell, second: Cell) -> Bool {
  (first.column - second.column).abs() + (first.row - second.row).abs() <= 1
}

fn scatter_flock(pond: Pond, is_choosy: Bool, edit rng: Rng) -> List<Duck>? {
  var choices = pond.possible_ducks().filter(duck => pond.wake(duck).all(arm => not arm.is_empty()))
  if is_choosy { choices.retain(duck => has_room_for_a_wake(pond, duck)) }
  var flock = List<Duck>()
  for _ in 0..pond.duck_count {
    duck = try rng.choice(choices)
    choices.retain(other => not are_side_by_side(other.cell, duck.cell))
    flock.push(duck)
  }

  flock
}

// Whether reeds keep some arm from water that it would otherwise reach.
fn reeds_matter(pond: Pond, flock: [Duck]) -> Bool {
  bare = without_reeds(pond)
  pond.cells()
    .any(cell => pond.is_open(cell) and pond.arms_at(flock, cell) < bare.arms_at(flock, cell))
}

// With a pad on both of its arms, a hint can always point to a duck by a pair of pads.
fn is_every_arm_felt(pond: Pond, flock: [Duck]) -> Bool {
  flock.all(duck => pond.wake(duck).all(arm => pond.pads.any(pad => arm.has(pad.cell))))
}

// Takes away each pad that the puzzle can do without. Zeros go first, as they're the dullest.
fn thinned(take puzzle: Puzzle, skill: Skill, edit rng: Rng) -> Puzzle {
  var pads = copy puzzle.pond.pads
  rng.shuffle(edit pads)
  pads.sort_by(pad => pad.number > 0)
  for pad in pads {
    var thinner = copy puzzle.pond
    thinner.pads.retain(other => other != pad)
    if not is_every_arm_felt(thinner, puzzle.flock) { continue }
    if Puzzle.of(thinner, skill) is some(found) { puzzle = found }
  }

  puzzle
}
