// A pond that's known to have exactly one answer.
import ./deduction { Skill }
import ./grid { Duck }
import ./notes { Notes, lead_to }
import ./pond { Pond, are_apart, is_answer }

// Only `Puzzle.of` can make one, so these hold for every pond that the page shows.
pub type Puzzle { pub readonly pond: Pond, pub readonly flock: List<Duck> }
  // Every pad's number is the exact count of the hidden flock's arms that reach it.
  claim is_answer(@pond, @flock)
  // No other flock matches the clues, however many ducks are moved or turned.
  claim every other: List<Duck> {
    if is_answer(@pond, other) { are_alike(other, @flock) }
  }

// They have the same ducks, in any order.
pub spec fn are_alike(first: [Duck], second: [Duck]) -> Bool {
  (every duck in first { second.has(duck) }) and (every duck in second { first.has(duck) })
}

// Solves the pond from its clues alone. It's none if the skill isn't enough, which is always so
// for a pond with several answers, or with none.
pub fn Puzzle.of(pond: Pond, skill: Skill) -> Puzzle? {
  claim if result is some(puzzle) { puzzle.pond == pond }

  var notes = Notes(pond)
  while notes.ducks.size < pond.duck_count {
    invariant every answer: List<Duck> {
      if is_answer(pond, answer) { lead_to(notes, pond, answer) }
    }

    step = try deduction.next_step(pond, notes, skill)
    step.apply(edit notes)
  }

  if not pond.is_solved_by(notes.ducks) { return none }

  // Every answer has all of these ducks, and no room for more.
  prove every other: List<Duck> {
    if is_answer(pond, other) { are_alike(other, notes.ducks) }
  } by {
    pigeonhole(notes.ducks, duck => duck, other)
  }

  Puzzle { pond, flock: notes.ducks }
}

// The rule in the words of the spec: no duck can be moved or turned without changing a clue.
pub proof fn moving_or_turning_changes_a_clue(
  puzzle: Puzzle,
  changed: List<Duck>,
  at: Int,
  moved: Duck,
) {
  require 0 <= at < puzzle.flock.size, moved != puzzle.flock[at]
  require changed == puzzle.flock.with_item_at(at, moved)
  require puzzle.pond.is_open(moved.cell), are_apart(changed)
  claim any pad in puzzle.pond.pads { puzzle.pond.arms_at(changed, pad.cell) != pad.number }
}
