// Trying a duck out, in a way that can all be taken back.
import ./grid { Cell, Duck }
import ./moves { Move, Refusal, leaves_duck }
import ./notes { Notes }
import ./pond { Pond }

// `earlier` has the notes as they were before the duck was supposed.
pub data Trial { earlier: Notes, supposed: Duck }

// The notes still have the supposed duck and every earlier one, and no arrow that had gone before.
pub fn Trial.underlies(self, notes: Notes) -> Bool {
  @earlier.duck_at(@supposed.cell) is none
    and notes.ducks.has(@supposed)
    and @earlier.ducks.all(duck => notes.ducks.has(duck))
    and notes.arrows.all(arrow => @earlier.arrows.has(arrow))
}

// A duck is from before the trial, is the supposed one, or has been tried since.
pub type Role = earlier | supposed | tried

pub fn Trial.role_of(self, duck: Duck) -> Role {
  if duck == @supposed { :supposed } else if @earlier.ducks.has(duck) { :earlier } else { :tried }
}

// The arrows that have been rubbed out in the trial, apart from any under a duck.
pub fn Trial.traces(self, notes: Notes) -> List<Duck> {
  @earlier.arrows.filter(arrow => not notes.arrows.has(arrow) and notes.duck_at(arrow.cell) is none)
}

// Whether a trial stands in the way of a move that could otherwise be made.
pub spec fn Trial.forbids(self, move: Move, notes: Notes) -> Bool {
  move is :suppose(_)
    or not leaves_duck(move, notes, @supposed)
    or (any duck in @earlier.ducks { not leaves_duck(move, notes, duck) })
    or (move is :toggle_arrow(arrow) and not @earlier.arrows.has(arrow))
}

// Why the trial refuses a move, if it does.
pub fn Trial.objection(self, pond: Pond, move: Move) -> Refusal? {
  match move {
    :suppose(_) => :already_in_trial
    :place(duck) if duck == @supposed or @earlier.ducks.has(duck) => none
    :place(duck) => @holds(duck.cell)
    :lift(cell) => @holds(cell)
    :toggle_arrow(arrow) if not pond.is_open(arrow.cell) => none
    :toggle_arrow(arrow) if @earlier.arrows.has(arrow) => @holds(arrow.cell)
    :toggle_arrow(arrow) => @holds(arrow.cell) else :arrow_stays_out
    :tidy(_) => none
  }
}

// Why the duck in a cell has to stay, if it does.
fn Trial.holds(self, cell: Cell) -> Refusal? {
  if cell == @supposed.cell { return :supposed_duck_stays }
  if @earlier.duck_at(cell) is not none { :earlier_duck_stays } else { none }
}
