// What a player can tell by counting: that a clue can no longer be met, or that it forces a duck.
import ./grid { Cell, Duck }
import ./needs { Need, is_accurate, is_met, sources_for }
import ./notes { Notes, lead_to }
import ./pond { Pad, Pond }

pub type DeadEnd =
  | too_many_arms(Pad)
  | too_few_ducks(pad: Pad, missing: Int, ducks_left: Int)
  | too_few_arrows(Need)

// The pad that fails. It's none if the clue is the number of ducks.
pub fn DeadEnd.pad(self) -> Cell? {
  match self {
    :too_many_arms(pad) | :too_few_ducks(pad, _, _) => pad.cell
    :too_few_arrows(need) => need.pad
  }
}

pub spec fn is_at_dead_end(notes: Notes, pond: Pond) -> Bool {
  ducks_left = pond.duck_count - notes.ducks.size
  sources_for(none, pond, notes).size < ducks_left or any pad in pond.pads {
    missing = notes.missing(pond, pad)
    missing < 0 or missing > ducks_left or sources_for(pad.cell, pond, notes).size < missing
  }
}

// The clue does fail in that way, and with those counts.
spec fn is_true(dead_end: DeadEnd, pond: Pond, notes: Notes) -> Bool {
  match dead_end {
    :too_many_arms(pad) => pond.pads.has(pad) and notes.missing(pond, pad) < 0
    :too_few_ducks(pad, missing, ducks_left) => pond.pads.has(pad)
      and missing == notes.missing(pond, pad)
      and ducks_left == pond.duck_count - notes.ducks.size
      and missing > ducks_left
    :too_few_arrows(need) => is_accurate(need, pond, notes) and need.sources.size < need.missing
  }
}

// One of the clues that fail, if any does.
pub fn find(pond: Pond, notes: Notes) -> DeadEnd? {
  claim (result is not none) == is_at_dead_end(notes, pond)
  claim if result is some(dead_end) { is_true(dead_end, pond, notes) }

  // Notes that are right are never said to be at a dead end.
  claim every answer: List<Duck> {
    if lead_to(notes, pond, answer) { result is none }
  }

  if pond.pads.first_where(pad => notes.missing(pond, pad) < 0) is some(pad) {
    prove every answer: List<Duck> { not lead_to(notes, pond, answer) } by {
      if lead_to(notes, pond, answer) {
        needs.count_the_rest(answer, notes.ducks, duck => pond.wake_reaches(duck, pad.cell))
      }
    }

    return :too_many_arms(pad)
  }

  ducks_left = pond.duck_count - notes.ducks.size
  if pond.pads.first_where(pad => notes.missing(pond, pad) > ducks_left) is some(pad) {
    prove every answer: List<Duck> { not lead_to(notes, pond, answer) } by {
      if lead_to(notes, pond, answer) {
        needs.count_the_rest(answer, notes.ducks, _ => true)
        needs.count_the_rest(answer, notes.ducks, duck => pond.wake_reaches(duck, pad.cell))
      }
    }

    return :too_few_ducks(pad, notes.missing(pond, pad), ducks_left)
  }

  :too_few_arrows(try needs.first_starved(pond, notes))
}

// The duck is among the fitting arrows of a clue that has exactly as many as it needs.
pub spec fn is_forced(duck: Duck, pond: Pond, notes: Notes) -> Bool {
  fitting = sources_for(none, pond, notes)
  (fitting.has(duck) and fitting.size == pond.duck_count - notes.ducks.size)
    or any pad in pond.pads {
      sources = sources_for(pad.cell, pond, notes)
      sources.has(duck) and sources.size == notes.missing(pond, pad)
    }
}

pub fn first_forced(ducks: [Duck], pond: Pond, notes: Notes) -> Duck? {
  claim if result is some(duck) { ducks.has(duck) and is_forced(duck, pond, notes) }
  claim if result is none {
    every duck in ducks { not is_forced(duck, pond, notes) }
  }

  claim every answer: List<Duck> {
    if result is some(duck) and lead_to(notes, pond, answer) { answer.has(duck) }
  }

  tight = needs.all(pond, notes).filter(need => need.sources.size == need.missing)
  forced = try ducks.first_where(duck => tight.any(need => need.sources.has(duck)))
  prove every need in tight {
    every answer: List<Duck> {
      if is_met(need, answer) and need.sources.has(forced) { answer.has(forced) }
    }
  } by {
    pigeonhole(answer.filter(duck => need.sources.has(duck)), duck => duck, need.sources)
  }

  forced
}
