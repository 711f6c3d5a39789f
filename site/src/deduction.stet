// The steps of reasoning that solve a pond. Each is proved to keep every answer within reach, so a
// pond that they solve has no other answer.
import ./grid { Duck }
import ./needs { Need, is_accurate, is_met }
import ./notes { Notes, lead_to }
import ./pond { Pond }

// The kinds of step, easiest first. Each skill includes those before it.
pub type Skill = tracing | pairing | supposing

pub type Step =
  // The need has no sources to spare, so this one is a duck.
  | only_source(need: Need, duck: Duck)
  // Every source of `first` also reaches `second` and leaves it no room, so its other sources go.
  | same_source(first: Need, second: Need, others: List<Duck>)
  // If this source of the need were a duck, `starved` would be left with too few sources.
  | what_if(need: Need, arrow: Duck, starved: Need)

pub spec fn is_right(step: Step, answer: [Duck]) -> Bool {
  match step {
    :only_source(_, duck) => answer.has(duck)
    :same_source(_, _, others) => every duck in answer { not others.has(duck) }
    :what_if(_, arrow, _) => not answer.has(arrow)
  }
}

// What a hint says to justify the step is true of the pond as it stands.
pub spec fn is_justified(step: Step, pond: Pond, notes: Notes) -> Bool {
  match step {
    :only_source(need, duck) => is_accurate(need, pond, notes)
      and need.sources.size == need.missing
      and need.sources.has(duck)
    :same_source(first, second, others) => is_accurate(first, pond, notes)
      and is_accurate(second, pond, notes)
      and first.missing >= second.missing
      and (every arrow in first.sources { second.sources.has(arrow) })
      and others == second.sources.filter(arrow => not first.sources.has(arrow))
    :what_if(need, arrow, starved) => is_accurate(need, pond, notes)
      and need.sources.has(arrow)
      and starves(arrow, starved, pond, notes)
  }
}

// With a duck on the arrow, the need would have too few sources.
spec fn starves(arrow: Duck, need: Need, pond: Pond, notes: Notes) -> Bool {
  is_accurate(need, pond, supposing(notes, arrow)) and need.sources.size < need.missing
}

// The easiest step that the skill allows, if there's one.
pub fn next_step(pond: Pond, notes: Notes, skill: Skill) -> Step? {
  claim if result is some(step) { is_justified(step, pond, notes) }
  claim if result is some(step) {
    every answer: List<Duck> {
      if lead_to(notes, pond, answer) { is_right(step, answer) }
    }
  }

  waiting = needs.all(pond, notes)
  for need in waiting {
    if only_source(need) is some(step) { return step }
  }

  if skill == :tracing { return none }
  for second in waiting {
    for first in waiting {
      if same_source(first, second) is some(step) { return step }
    }
  }

  if skill == :pairing { return none }
  for need in waiting {
    if what_if(pond, notes, need) is some(step) { return step }
  }

  none
}

pub fn Step.apply(self, edit notes: Notes) {
  claim every pond: Pond {
    every answer: List<Duck> {
      if lead_to(old notes, pond, answer) and is_right(self, answer) {
        lead_to(notes, pond, answer)
      }
    }
  }

  match self {
    :only_source(_, duck) => notes.place(duck)
    :same_source(_, _, others) => notes.rub_out(others)
    :what_if(_, arrow, _) => notes.rub_out([arrow])
  }
}

fn only_source(need: Need) -> Step? {
  claim if result is some(step) {
    every answer: List<Duck> {
      if is_met(need, answer) { is_right(step, answer) }
    }
  }

  if need.sources.size != need.missing { return none }
  duck = try need.sources.first()
  prove every answer: List<Duck> {
    if is_met(need, answer) { answer.has(duck) }
  } by {
    pigeonhole(answer.filter(other => need.sources.has(other)), other => other, need.sources)
  }

  :only_source(need, duck)
}

fn same_source(first: Need, second: Need) -> Step? {
  claim if result is some(step) {
    every answer: List<Duck> {
      if is_met(first, answer) and is_met(second, answer) { is_right(step, answer) }
    }
  }

  if first.missing < second.missing or first.sources.size >= second.sources.size { return none }
  if not first.sources.all(arrow => second.sources.has(arrow)) { return none }
  others = second.sources.filter(arrow => not first.sources.has(arrow))

  // The ducks that meet the first need use up all of the second, which leaves none among the
  // others.
  prove every answer: List<Duck> {
    answer.count(duck => second.sources.has(duck))
      == answer.count(duck => first.sources.has(duck)) + answer.count(duck => others.has(duck))
  }

  :same_source(first, second, others)
}

// As a person would, this only supposes where ruling out one arrow would settle the need.
fn what_if(pond: Pond, notes: Notes, need: Need) -> Step? {
  claim if result is some(step) and is_accurate(need, pond, notes) {
    is_justified(step, pond, notes)
  }

  claim if result is some(step) {
    every answer: List<Duck> {
      if lead_to(notes, pond, answer) { is_right(step, answer) }
    }
  }

  if need.sources.size != need.missing + 1 { return none }
  for arrow in need.sources {
    if starved_by(pond, notes, arrow) is some(starved) { return :what_if(need, arrow, starved) }
  }

  none
}

fn starved_by(pond: Pond, notes: Notes, arrow: Duck) -> Need? {
  claim if result is some(need) { starves(arrow, need, pond, notes) }
  claim if result is not none {
    every answer: List<Duck> {
      if lead_to(notes, pond, answer) { not answer.has(arrow) }
    }
  }

  needs.first_starved(pond, supposing(notes, arrow))
}

pub fn supposing(notes: Notes, arrow: Duck) -> Notes {
  // `starves` rests on this, so it mustn't suppose anything else.
  claim result.ducks == notes.ducks.filter(duck => duck.cell != arrow.cell) + [arrow]
  claim result.arrows == notes.arrows

  var supposed = copy notes
  supposed.place(arrow)
  supposed
}
