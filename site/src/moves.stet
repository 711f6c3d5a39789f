// What a player can do to their notes.
import ./dead_ends { is_at_dead_end }
import ./grid { Cell, Duck }
import ./needs
import ./notes { Notes, lead_to }
import ./pond { Pad, Pond }

pub type Move =
  | place(Duck)
  // Places the duck that a trial begins with.
  | suppose(Duck)
  | lift(Cell)
  | toggle_arrow(Duck)
  // Rubs out every arrow whose wake would cross a pad that has exactly its number of arms.
  | tidy(Pad)

pub type Refusal =
  | not_open_water
  | no_ducks_left
  | under_a_duck
  | still_waiting(Pad)
  | too_many_arms(Pad)
  | cell_taken
  | already_at_dead_end
  | already_in_trial
  | supposed_duck_stays
  | earlier_duck_stays
  | arrow_stays_out
  | no_dead_end_yet
  | hint_is_off

// The ducks are all on open water, and there are no more of them than the pond has.
pub spec fn is_lawful(notes: Notes, pond: Pond) -> Bool {
  notes.ducks.size <= pond.duck_count and every duck in notes.ducks { pond.is_open(duck.cell) }
}

// The showing arrows whose wakes would reach a cell.
pub fn arrows_toward(pond: Pond, notes: Notes, cell: Cell) -> List<Duck> {
  notes.showing_arrows().filter(arrow => pond.wake_reaches(arrow, cell))
}

pub spec fn is_allowed(move: Move, pond: Pond, notes: Notes) -> Bool {
  match move {
    :place(duck) => pond.is_open(duck.cell)
      and (notes.ducks.size < pond.duck_count or notes.duck_at(duck.cell) is not none)
    :suppose(duck) => pond.is_open(duck.cell)
      and notes.duck_at(duck.cell) is none
      and notes.ducks.size < pond.duck_count
      and not is_at_dead_end(notes, pond)
    :lift(_) => true
    :toggle_arrow(arrow) => pond.is_open(arrow.cell) and notes.duck_at(arrow.cell) is none
    :tidy(pad) => pond.arms_at(notes.ducks, pad.cell) == pad.number
  }
}

// Whether this duck is on the pond after the move.
pub spec fn leaves_duck(move: Move, notes: Notes, duck: Duck) -> Bool {
  match move {
    :place(placed) | :suppose(placed) if placed.cell == duck.cell => duck == placed
    :lift(cell) if cell == duck.cell => false
    else => notes.ducks.has(duck)
  }
}

pub spec fn leaves_arrow(move: Move, pond: Pond, notes: Notes, arrow: Duck) -> Bool {
  match move {
    :toggle_arrow(toggled) if toggled == arrow => not notes.arrows.has(arrow)
    :tidy(pad) if pond.wake_reaches(arrow, pad.cell) and notes.duck_at(arrow.cell) is none => false
    else => notes.arrows.has(arrow)
  }
}

pub fn play(pond: Pond, edit notes: Notes, move: Move) {
  claim if is_lawful(old notes, pond) { is_lawful(notes, pond) }
  claim if fails { identical(notes, old notes) }
  claim if is_lawful(old notes, pond) { succeeds == is_allowed(move, pond, old notes) }
  claim if succeeds {
    every duck: Duck {
      notes.ducks.has(duck) == leaves_duck(move, old notes, duck)
        and notes.arrows.has(duck) == leaves_arrow(move, pond, old notes, duck)
    }
  }

  // Placing a duck again doesn't even reorder the ducks, which would count as a move to undo.
  claim if move is :place(duck) and old notes.ducks.has(duck) { identical(notes, old notes) }

  // Whatever mess the notes are in, only a pad with exactly its number of arms changes them.
  claim if move is :tidy(pad) and pond.arms_at(old notes.ducks, pad.cell) != pad.number {
    identical(notes, old notes)
  }

  // While the notes are right, tapping a pad never rubs out an arrow that a duck needs.
  claim every answer: List<Duck> {
    if move is :tidy(pad) and pond.pads.has(pad) and lead_to(old notes, pond, answer) {
      lead_to(notes, pond, answer)
    }
  }

  match move {
    :place(duck) => {
      if not pond.is_open(duck.cell) { fail Refusal.not_open_water }
      others = notes.ducks.count(other => other.cell != duck.cell)
      if others >= pond.duck_count { fail Refusal.no_ducks_left }
      if not notes.ducks.has(duck) { notes.place(duck) }
    }
    :suppose(duck) => {
      if not pond.is_open(duck.cell) { fail Refusal.not_open_water }
      if notes.duck_at(duck.cell) is not none { fail Refusal.cell_taken }
      if dead_ends.find(pond, notes) is not none { fail Refusal.already_at_dead_end }
      if notes.ducks.size >= pond.duck_count { fail Refusal.no_ducks_left }
      notes.place(duck)
    }
    :lift(cell) => notes.lift(cell)
    :toggle_arrow(arrow) => {
      if not pond.is_open(arrow.cell) { fail Refusal.not_open_water }
      if notes.duck_at(arrow.cell) is not none { fail Refusal.under_a_duck }
      notes.toggle_arrow(arrow)
    }
    :tidy(pad) => {
      if notes.missing(pond, pad) > 0 { fail Refusal.still_waiting(pad) }
      if notes.missing(pond, pad) < 0 { fail Refusal.too_many_arms(pad) }
      proof {
        if pond.pads.has(pad) { needs.full_pad_takes_no_more(pad, pond, notes) }
      }

      notes.rub_out(arrows_toward(pond, notes, pad.cell))
    }
  }
}
