// Chooses a hint: a mistake to mend if there's one, and otherwise the solver's next step.
import ./deduction { Step, is_justified, is_right }
import ./grid { Duck }
import ./notes { Notes, lead_to }
import ./puzzle { Puzzle }

pub type Hint = wrong_duck(Duck) | lost_arrow(Duck) | deduce(Step)

pub spec fn is_true(hint: Hint, puzzle: Puzzle, notes: Notes) -> Bool {
  match hint {
    :wrong_duck(duck) => notes.ducks.has(duck) and not puzzle.flock.has(duck)
    :lost_arrow(arrow) =>
      puzzle.flock.has(arrow) and not notes.arrows.has(arrow) and not notes.ducks.has(arrow)
    :deduce(step) => lead_to(notes, puzzle.pond, puzzle.flock)
      and is_justified(step, puzzle.pond, notes)
      and is_right(step, puzzle.flock)
  }
}

pub fn choose(puzzle: Puzzle, notes: Notes) -> Hint? {
  // A hint never misleads, whatever mess the notes are in.
  claim if result is some(hint) { is_true(hint, puzzle, notes) }

  for duck in notes.ducks {
    if not puzzle.flock.has(duck) { return :wrong_duck(duck) }
  }

  for duck in puzzle.flock {
    if not notes.ducks.has(duck) and not notes.arrows.has(duck) { return :lost_arrow(duck) }
  }

  :deduce(try deduction.next_step(puzzle.pond, notes, :supposing))
}

spec fn is_no_worse(notes: Notes, before: Notes, flock: [Duck]) -> Bool {
  (every duck in notes.ducks { before.ducks.has(duck) or flock.has(duck) })
    and (every duck in flock { notes.ducks.has(duck) or not before.ducks.has(duck) })
    and (every duck in flock { notes.arrows.has(duck) or not before.arrows.has(duck) })
}

// Whether this duck is on the pond once the hint has been followed.
spec fn leaves_duck(hint: Hint, notes: Notes, duck: Duck) -> Bool {
  match hint {
    :wrong_duck(wrong) if wrong.cell == duck.cell => false
    :deduce(:only_source(_, found)) if found.cell == duck.cell => duck == found
    else => notes.ducks.has(duck)
  }
}

spec fn leaves_arrow(hint: Hint, notes: Notes, arrow: Duck) -> Bool {
  match hint {
    :lost_arrow(lost) if lost.cell == arrow.cell => true
    :deduce(:same_source(_, _, others)) if others.has(arrow) => false
    :deduce(:what_if(_, tried, _)) if tried == arrow => false
    else => notes.arrows.has(arrow)
  }
}

pub fn Hint.follow(self, edit notes: Notes) {
  // A true hint never costs the player a right duck or a right arrow, or gives them a wrong duck.
  claim every puzzle: Puzzle {
    if is_true(self, puzzle, old notes) { is_no_worse(notes, old notes, puzzle.flock) }
  }

  // It makes its move, and leaves the rest of the player's work alone.
  claim every duck: Duck {
    notes.ducks.has(duck) == leaves_duck(self, old notes, duck)
      and notes.arrows.has(duck) == leaves_arrow(self, old notes, duck)
  }

  match self {
    :wrong_duck(duck) => notes.lift(duck.cell)
    :lost_arrow(lost) => {
      // All four come back, so as not to give the heading away.
      for arrow in lost.cell.ducks() {
        if not notes.arrows.has(arrow) { notes.toggle_arrow(arrow) }
      }
    }
    :deduce(step) => step.apply(edit notes)
  }
}
