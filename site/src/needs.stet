// What each clue is still waiting for, and which arrows could supply it.
import ./grid { Cell, Duck }
import ./notes { Notes, lead_to }
import ./pond { Pad, Pond, are_apart }

// Exactly `missing` of the `sources` are real ducks. The number of ducks is a clue too, and its
// need has no `pad`.
pub data Need { pad: Cell?, missing: Int, sources: List<Duck> }

pub spec fn is_met(need: Need, answer: [Duck]) -> Bool {
  are_apart(answer) and answer.count(duck => need.sources.has(duck)) == need.missing
}

// The arrow's wake crosses no pad that's full.
spec fn fits(arrow: Duck, pond: Pond, notes: Notes) -> Bool {
  every pad in pond.pads {
    notes.missing(pond, pad) > 0 or not pond.wake_reaches(arrow, pad.cell)
  }
}

// The arrows that could still supply the pad in a cell, or with no cell, the flock.
pub spec fn sources_for(clue: Cell?, pond: Pond, notes: Notes) -> [Duck] {
  fitting = notes.showing_arrows().filter(arrow => fits(arrow, pond, notes))
  if clue is some(cell) { fitting.filter(arrow => pond.wake_reaches(arrow, cell)) } else { fitting }
}

// The need says just what a player would find by looking at the pond.
pub spec fn is_accurate(need: Need, pond: Pond, notes: Notes) -> Bool {
  need.sources == sources_for(need.pad, pond, notes) and match need.pad {
    some(cell) => any pad in pond.pads {
      pad.cell == cell and 0 < need.missing and need.missing == notes.missing(pond, pad)
    }
    none => need.missing == pond.duck_count - notes.ducks.size
  }
}

// Of any answer's ducks, `arrows` has just those that are still hidden.
spec fn has_the_hidden(arrows: [Duck], pond: Pond, notes: Notes) -> Bool {
  every answer: List<Duck> {
    if lead_to(notes, pond, answer) {
      every duck in answer { arrows.has(duck) != notes.ducks.has(duck) }
    }
  }
}

// The arrows that could still be ducks, since their wakes cross no pad that's full.
pub fn candidates(pond: Pond, notes: Notes) -> List<Duck> {
  claim result == sources_for(none, pond, notes)
  claim has_the_hidden(result, pond, notes)

  full_pads = pond.pads.filter(pad => notes.missing(pond, pad) <= 0)
  prove every pad in full_pads { has_no_hidden_source(pad, pond, notes) } by {
    full_pad_takes_no_more(pad, pond, notes)
  }

  prove every arrow: Duck {
    fits(arrow, pond, notes) == not full_pads.any(pad => pond.wake_reaches(arrow, pad.cell))
  }

  notes.showing_arrows()
    .filter(arrow => not full_pads.any(pad => pond.wake_reaches(arrow, pad.cell)))
}

// The need of each pad that's waiting for an arm, and then that of the whole flock.
pub fn all(pond: Pond, notes: Notes) -> List<Need> {
  claim every pad in pond.pads {
    notes.missing(pond, pad) <= 0 or any need in result {
      need.pad == pad.cell and need.missing == notes.missing(pond, pad)
    }
  }

  claim result.last() is some(need) and need.pad is none
  claim every need in result { is_accurate(need, pond, notes) }
  claim every answer: List<Duck> {
    if lead_to(notes, pond, answer) {
      every need in result { is_met(need, answer) }
    }
  }

  arrows = candidates(pond, notes)
  var found = List<Need>()
  for pad in pond.pads {
    if notes.missing(pond, pad) > 0 { found.push(of_pad(pond, notes, arrows, pad)) }
  }

  found.push(of_flock(pond, notes, arrows))
  found
}

// The first need that has too few sources. Notes that are right leave none.
pub fn first_starved(pond: Pond, notes: Notes) -> Need? {
  claim if result is some(need) {
    is_accurate(need, pond, notes) and need.sources.size < need.missing
  }

  claim every answer: List<Duck> {
    if lead_to(notes, pond, answer) { result is none }
  }

  starved = try all(pond, notes).first_where(need => need.sources.size < need.missing)
  prove every answer: List<Duck> { not is_met(starved, answer) } by {
    pigeonhole(answer.filter(duck => starved.sources.has(duck)), duck => duck, starved.sources)
  }

  starved
}

fn of_pad(pond: Pond, notes: Notes, arrows: [Duck], pad: Pad) -> Need {
  proved require pond.pads.has(pad) and has_the_hidden(arrows, pond, notes)
  claim every answer: List<Duck> {
    if lead_to(notes, pond, answer) { is_met(result, answer) }
  } by {
    count_the_rest(answer, notes.ducks, duck => pond.wake_reaches(duck, pad.cell))
  }

  sources = arrows.filter(arrow => pond.wake_reaches(arrow, pad.cell))
  Need { pad: pad.cell, missing: notes.missing(pond, pad), sources }
}

fn of_flock(pond: Pond, notes: Notes, arrows: [Duck]) -> Need {
  proved require has_the_hidden(arrows, pond, notes)
  claim every answer: List<Duck> {
    if lead_to(notes, pond, answer) { is_met(result, answer) }
  } by {
    count_the_rest(answer, notes.ducks, _ => true)
  }

  Need { pad: none, missing: pond.duck_count - notes.ducks.size, sources: arrows }
}

pub spec fn has_no_hidden_source(pad: Pad, pond: Pond, notes: Notes) -> Bool {
  every answer: List<Duck> {
    if lead_to(notes, pond, answer) {
      every duck in answer {
        notes.ducks.has(duck) or not pond.wake_reaches(duck, pad.cell)
      }
    }
  }
}

pub proof fn full_pad_takes_no_more(pad: Pad, pond: Pond, notes: Notes) {
  require pond.pads.has(pad), notes.missing(pond, pad) <= 0
  claim has_no_hidden_source(pad, pond, notes)

  prove every answer: List<Duck> {
    if lead_to(notes, pond, answer) {
      answer.count(duck => pond.wake_reaches(duck, pad.cell) and not notes.ducks.has(duck)) == 0
    }
  } by {
    count_the_rest(answer, notes.ducks, duck => pond.wake_reaches(duck, pad.cell))
  }
}

pub proof fn sources_are_those_that_fit(clue: Cell?, pond: Pond, notes: Notes) {
  claim every arrow: Duck {
    sources_for(clue, pond, notes).has(arrow)
      == (notes.arrows.has(arrow)
        and notes.duck_at(arrow.cell) is none
        and fits(arrow, pond, notes)
        and if clue is some(cell) { pond.wake_reaches(arrow, cell) } else { true })
  }
}

// A flock can be counted in two parts: the ducks that have been found, and the rest.
pub proof fn count_the_rest(flock: [Duck], found: [Duck], counts: fn(Duck) -> Bool) {
  require are_apart(flock), are_apart(found), every duck in found { flock.has(duck) }
  claim flock.count(counts)
    == found.count(counts) + flock.count(duck => counts(duck) and not found.has(duck))

  within = flock.filter(duck => counts(duck) and found.has(duck))
  pigeonhole(within, duck => duck, found.filter(counts))
  pigeonhole(found.filter(counts), duck => duck, within)
}
