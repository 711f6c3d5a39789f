// What someone has worked out so far. The player keeps notes, and so does the solver.
import ./grid { Cell, Duck }
import ./pond { Pad, Pond, are_apart, is_answer }

// `ducks` have been placed, and `arrows` are the pencil arrows that haven't been rubbed out. The
// arrows under a duck are kept, so that they're still there if it's lifted.
pub type Notes { pub readonly ducks: List<Duck>, pub readonly arrows: List<Duck> }
  claim are_apart(@ducks)

// Whether `answer` solves the pond, and the notes have no mistake that stands in its way.
pub spec fn lead_to(notes: Notes, pond: Pond, answer: [Duck]) -> Bool {
  is_answer(pond, answer)
    and (every duck in notes.ducks { answer.has(duck) })
    and (every duck in answer { notes.ducks.has(duck) or notes.arrows.has(duck) })
}

// No ducks, and four arrows in each open cell.
pub fn Notes.new(pond: Pond) -> Notes {
  claim result.ducks.is_empty()
  claim every duck: Duck { result.arrows.has(duck) == pond.is_open(duck.cell) }

  Notes { ducks: [], arrows: pond.possible_ducks() }
}

// No duck has been placed, and no arrow rubbed out.
pub fn Notes.is_fresh(self, pond: Pond) -> Bool {
  @ducks.is_empty() and pond.possible_ducks().all(arrow => @arrows.has(arrow))
}

// Whether the placed ducks solve the pond, which wins the game.
pub fn Notes.is_solution(self, pond: Pond) -> Bool {
  claim result == is_answer(pond, @ducks)

  pond.is_solved_by(@ducks)
}

pub fn Notes.duck_at(self, cell: Cell) -> Duck? { @ducks.first_where(duck => duck.cell == cell) }

// How many more arms a pad is waiting for. It's negative if the pad has too many.
pub fn Notes.missing(self, pond: Pond, pad: Pad) -> Int {
  pad.number - pond.arms_at(@ducks, pad.cell)
}

// The arrows that no duck is sitting on.
pub fn Notes.showing_arrows(self) -> List<Duck> {
  claim every arrow: Duck {
    result.has(arrow) == (@arrows.has(arrow) and @duck_at(arrow.cell) is none)
  }

  @arrows.filter(arrow => not @ducks.any(duck => duck.cell == arrow.cell))
}

pub fn Notes.lift(edit self, cell: Cell) {
  claim @ducks == (old @ducks).filter(duck => duck.cell != cell) and @arrows == old @arrows

  @ducks.retain(duck => duck.cell != cell)
}

// The duck takes the place of any that's in its cell.
pub fn Notes.place(edit self, duck: Duck) {
  claim @ducks == (old @ducks).filter(other => other.cell != duck.cell) + [duck]
  claim @arrows == old @arrows

  @lift(duck.cell)
  @ducks.push(duck)
}

pub fn Notes.rub_out(edit self, arrows: [Duck]) {
  claim @arrows == (old @arrows).filter(arrow => not arrows.has(arrow)) and @ducks == old @ducks

  @arrows.retain(arrow => not arrows.has(arrow))
}

pub fn Notes.toggle_arrow(edit self, arrow: Duck) {
  claim @ducks == old @ducks
  claim every other: Duck {
    (@arrows.has(other) != old @arrows.has(other)) == (other == arrow)
  }

  if @arrows.has(arrow) { @rub_out([arrow]) } else { @arrows.push(arrow) }
}
