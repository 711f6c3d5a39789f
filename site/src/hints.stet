// Chooses a hint: a mistake to mend if there's one, and otherwise the solver's next step.
import ./deduction { Step, is_right }
import ./grid { Duck }
import ./moves { is_lawful }
import ./notes { Notes }
import ./puzzle { Puzzle }

pub type Hint = wrong_duck(Duck) | lost_arrow(Duck) | deduce(Step)

spec fn is_true(hint: Hint, puzzle: Puzzle, notes: Notes) -> Bool {
  match hint {
    :wrong_duck(duck) => notes.ducks.has(duck) and not puzzle.flock.has(duck)
    :lost_arrow(arrow) => puzzle.flock.has(arrow) and not notes.arrows.has(arrow)
    :deduce(step) => is_right(step, puzzle.flock)
  }
}

pub fn choose(puzzle: Puzzle, notes: Notes) -> Hint? {
  // A hint never misleads, whatever mess the notes are in.
  claim if result is some(hint) { is_true(hint, puzzle, notes) }

  for duck in notes.ducks {
    if not puzzle.flock.has(duck) { return :wrong_duck(duck) }
  }

  for duck in puzzle.flock {
    if not notes.ducks.has(duck) and not notes.arrows.has(duck) { return :lost_arrow(duck) }
  }

  :deduce(try deduction.next_step(puzzle.pond, notes, :supposing))
}

pub fn Hint.follow(self, edit notes: Notes) {
  match self {
    :wrong_duck(duck) => notes.lift(duck.cell)
    :lost_arrow(lost) => {
      // All four come back, so as not to give the heading away.
      for arrow in lost.cell.ducks() {
        if not notes.arrows.has(arrow) { notes.toggle_arrow(arrow) }
      }
    }
    :deduce(step) => step.apply(edit notes)
  }
}
