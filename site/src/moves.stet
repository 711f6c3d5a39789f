// What a player can do to their notes.
import ./grid { Cell, Duck }
import ./notes { Notes }
import ./pond { Pad, Pond }

pub type Move =
  | place(Duck)
  | lift(Cell)
  | toggle_arrow(Duck)
  // Rubs out every arrow whose wake would cross a pad that's already full.
  | tidy(Pad)

pub type Refusal = not_open_water | no_ducks_left | under_a_duck | still_waiting(Pad)

// The ducks are all on open water, and there are no more of them than the pond has.
pub spec fn is_lawful(notes: Notes, pond: Pond) -> Bool {
  notes.ducks.size <= pond.duck_count and every duck in notes.ducks { pond.is_open(duck.cell) }
}

// The showing arrows whose wakes would reach a cell.
pub fn arrows_toward(pond: Pond, notes: Notes, cell: Cell) -> List<Duck> {
  notes.showing_arrows().filter(arrow => pond.wake_reaches(arrow, cell))
}

pub fn play(pond: Pond, edit notes: Notes, move: Move) {
  claim if is_lawful(old notes, pond) { is_lawful(notes, pond) }
  claim if fails { identical(notes, old notes) }

  match move {
    :place(duck) => {
      if not pond.is_open(duck.cell) { fail Refusal.not_open_water }
      others = notes.ducks.count(other => other.cell != duck.cell)
      if others >= pond.duck_count { fail Refusal.no_ducks_left }
      notes.place(duck)
    }
    :lift(cell) => notes.lift(cell)
    :toggle_arrow(arrow) => {
      if not pond.is_open(arrow.cell) { fail Refusal.not_open_water }
      if notes.duck_at(arrow.cell) is not none { fail Refusal.under_a_duck }
      notes.toggle_arrow(arrow)
    }
    :tidy(pad) => {
      if notes.missing(pond, pad) > 0 { fail Refusal.still_waiting(pad) }
      notes.rub_out(arrows_toward(pond, notes, pad.cell))
    }
  }
}
