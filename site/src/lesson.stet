// Puts a hint into words, and says what to mark on the pond.
import ./deduction { is_justified, supposing }
import ./grid { Cell, Duck }
import ./hints { Hint, is_true }
import ./needs { Need }
import ./notes { Notes }
import ./pond { Pad, Pond }
import ./puzzle { Puzzle }
import ./wording { arms }

// The nudge comes first, with only the `pads` marked. The reason comes with the other marks: gold
// `sources`, the `wakes` of some, coral `rejects`, and crosses on arrows `blocked` by a full pad.
pub data Lesson {
  nudge: Text,
  reason: Text,
  remedy: Text,
  pads: List<Cell> = [],
  sources: List<Duck> = [],
  wakes: List<Duck> = [],
  rejects: List<Duck> = [],
  blocked: List<Duck> = [],
  mistake: Cell? = none,
}

pub fn Lesson.of(hint: Hint, pond: Pond, notes: Notes) -> Lesson {
  match hint {
    :wrong_duck(duck) => Lesson {
      nudge: "One of your ducks is in the wrong place, or faces the wrong way.",
      reason: "The pads can't all be satisfied with a duck at {duck.cell.name()} facing {duck.heading.name}.",
      remedy: "Lift it",
      mistake: duck.cell,
    }
    :lost_arrow(arrow) => Lesson {
      nudge: "Somewhere in row {arrow.cell.row + 1}, you've rubbed out an arrow that a duck needs.",
      reason: "A duck needs one of the arrows that you rubbed out at {arrow.cell.name()}.",
      remedy: "Put back",
      mistake: arrow.cell,
    }
    :deduce(:only_source(need, duck)) =>
      only_source(pond, need, duck).crossing_out(need, pond, notes)
    :deduce(:same_source(first, second, others)) =>
      same_source(first, second, others).crossing_out(first, pond, notes)
    :deduce(:what_if(need, arrow, starved)) =>
      what_if(pond, notes, need, arrow, starved).crossing_out(starved, pond, notes)
  }
}

fn only_source(pond: Pond, need: Need, duck: Duck) -> Lesson {
  pads = pond.wake(duck).filter_map(arm => telling_pad(pond, arm, need))
  suppliers = if need.missing == 1 { "arrow can supply it" } else { "arrows can supply them" }
  Lesson {
    nudge: "One duck sends an arm to {pads.map(pad => pad.name()).join(" and its other arm to ")}. Follow the diagonals back to find it.",
    reason: "{wants(need)}, and only the gold {suppliers}. So a duck at {duck.cell.name()} faces {duck.heading.name}.",
    remedy: "Place it",
    pads,
    sources: need.sources,
    wakes: [duck],
  }
}

// The pad on an arm that gives its duck away, or else the nearest.
fn telling_pad(pond: Pond, arm: [Cell], need: Need) -> Cell? {
  if need.pad is some(pad) and arm.has(pad) { return pad }
  arm.first_where(cell => pond.pad_at(cell) is not none)
}

fn same_source(first: Need, second: Need, others: [Duck]) -> Lesson {
  (one, other) = (subject(first), subject(second))
  (nudge, reason) = if second.pad is none {
    (
      "Compare the arms that {one} still needs with the number of ducks left.",
      "{wants(first)}, with {second.missing.with_noun("duck", "ducks")} left to place. So no duck is free to miss it, as the coral arrows do.",
    )
  } else {
    (
      "The arms that {one} and {other} are waiting for need the same source.",
      "Whichever gold arrows supply {one} will fill {other} too. That leaves no room at {other} for the coral ones.",
    )
  }

  Lesson {
    nudge,
    reason,
    remedy: "Rub out",
    pads: pads_of([first, second]),
    sources: first.sources,
    wakes: first.sources,
    rejects: others,
  }
}

fn what_if(pond: Pond, notes: Notes, need: Need, arrow: Duck, starved: Need) -> Lesson {
  gold = gold_for(starved, pond, notes)
  causes = Causes.of(pond, notes, arrow, gold)
  var reason = "Suppose a duck at {arrow.cell.name()} faced {arrow.heading.name}."
  if not causes.filled.is_empty() {
    reason += " It would fill {causes.filled.map(pad => pad.cell.name()).join(" and ")}."
  }

  if causes.taken is some(cell) { reason += " No second duck can sit at {cell.name()}." }
  Lesson {
    nudge: "There are just {need.sources.size} arrows that could still supply {subject(need)}. Try each, and see what it leaves for {subject(starved)}.",
    reason: "{reason} Then too few gold arrows would still fit to supply {subject(starved)}.",
    remedy: "Rub out",
    pads: pads_of([need, starved]),
    sources: gold,
    wakes: [arrow],
    rejects: [arrow],
  }
}

fn gold_for(need: Need, pond: Pond, notes: Notes) -> List<Duck> {
  claim result == needs.sources_for(need.pad, pond, notes)

  needs.candidates(pond, notes).filter(source => could_supply(pond, source, need))
}

// How a supposed duck shuts out gold arrows: by filling pads that they'd reach, and by taking their
// cell. What shuts out none is no cause.
data Causes { filled: List<Pad>, taken: Cell? }

fn Causes.of(pond: Pond, notes: Notes, arrow: Duck, gold: [Duck]) -> Causes {
  // Each cause is the supposed duck's doing.
  claim result.taken is none or result.taken == arrow.cell
  claim every pad in result.filled {
    0 < notes.missing(pond, pad) == pond.arms_at([arrow], pad.cell)
  }

  // No pad is blamed that plays no part.
  claim every pad in result.filled {
    any source in gold {
      source.cell != arrow.cell and pond.wake_reaches(source, pad.cell)
    }
  }

  elsewhere = gold.filter(source => source.cell != arrow.cell)
  filled = pond.pads.filter(pad => {
    notes.missing(pond, pad) == 1
      and pond.wake_reaches(arrow, pad.cell)
      and elsewhere.any(source => pond.wake_reaches(source, pad.cell))
  })

  shares_cell = gold.any(source => source.cell == arrow.cell and source != arrow)
  Causes { filled, taken: if shares_cell { arrow.cell } else { none } }
}

// The solver passes over arrows that would cross a full pad, but the player may still have them.
fn Lesson.crossing_out(take self, need: Need, pond: Pond, notes: Notes) -> Lesson {
  usable = needs.candidates(pond, notes)
  @blocked = notes.showing_arrows()
    .filter(arrow => could_supply(pond, arrow, need) and not usable.has(arrow))
  if not @blocked.is_empty() { @reason += " Crossed arrows would hit a full pad." }
  self
}

fn could_supply(pond: Pond, arrow: Duck, need: Need) -> Bool {
  if need.pad is some(pad) { pond.wake_reaches(arrow, pad) } else { true }
}

fn pads_of(both: [Need]) -> List<Cell> { both.filter_map(need => need.pad) }

fn subject(need: Need) -> Text { need.pad?.name() else "the flock" }

fn wants(need: Need) -> Text {
  pad = need.pad else return "The flock is {need.missing} short"
  "{pad.name()} still needs {arms(need.missing)}"
}

// A player who rubs out all that a lesson marks in coral or crosses out never loses a real duck.
pub proof fn marks_never_mislead(hint: Hint, puzzle: Puzzle, notes: Notes) {
  require is_true(hint, puzzle, notes)
  claim if Lesson.of(hint, puzzle.pond, notes) returns lesson {
    every duck in puzzle.flock {
      not lesson.rejects.has(duck) and not lesson.blocked.has(duck)
    }
  }
}

spec fn Causes.shut_out(self, pond: Pond, source: Duck) -> Bool {
  @taken == source.cell or @filled.any(pad => pond.wake_reaches(source, pad.cell))
}

// The causes that a "what if" gives leave no other gold arrows than the too few that its clue is
// left with.
pub proof fn causes_explain_the_shortage(
  need: Need,
  arrow: Duck,
  starved: Need,
  pond: Pond,
  notes: Notes,
) {
  require is_justified(:what_if(need, arrow, starved), pond, notes)
  claim if supposing(notes, arrow) returns _ and gold_for(starved, pond, notes) returns gold {
    causes = Causes.of(pond, notes, arrow, gold)
    starved.sources.size < starved.missing and every source in gold {
      source == arrow or causes.shut_out(pond, source) or starved.sources.has(source)
    }
  }

  if supposing(notes, arrow) returns supposed {
    needs.sources_are_those_that_fit(starved.pad, pond, notes)
    needs.sources_are_those_that_fit(starved.pad, pond, supposed)
    prove notes.duck_at(arrow.cell) is none
    prove supposed.ducks == notes.ducks + [arrow]
    prove every pad in pond.pads {
      supposed.missing(pond, pad)
        == notes.missing(pond, pad) - Int(pond.wake_reaches(arrow, pad.cell))
    }
  }
}
