// The words for the state of play. message.stet chooses which of them the panel shows.
import ./dead_ends { DeadEnd }
import ./grid { Cell, Duck }
import ./moves { Refusal }
import ./notes { Notes }
import ./pond { Pad, Pond }
import ./refutations { Refutation }
import ./trials { Trial }

pub const lost_work = "Some saved work couldn't be read, and has been dropped."

pub const win_heading = "You found the flock!"
pub const win = "Every ripple is accounted for."
pub const offer_to_lead = "Point at the water, and the ducks will follow you."

pub const way_out_of_trial = "Or end the trial."

pub fn refusal(reason: Refusal) -> Text {
  match reason {
    :not_open_water => "Ducks only swim on open water."
    :no_ducks_left => "Every duck is already on the pond. Tap one to lift it off first."
    :under_a_duck => "There's a duck on those arrows. Lift it off first."
    :still_waiting(pad) => "The pad at {pad.cell.name()} is still waiting. It lights the arrows that would reach it, and one of them must be a duck if your notes are right."
    :too_many_arms(pad) =>
      "The pad at {pad.cell.name()} has too many arms. Lift or turn a duck first."
    :cell_taken => "There's already a duck there. Suppose one in an empty cell."
    :already_at_dead_end =>
      "Your notes are already at a dead end, so a trial would show nothing. Mend them first."
    :already_in_trial =>
      "A pond has one trial at a time. End this one first, or choose another tool."
    :supposed_duck_stays => "The supposed duck can't be lifted or turned until the trial ends."
    :earlier_duck_stays =>
      "That duck is from before the trial, so it can't be lifted or turned until the trial ends."
    :arrow_stays_out =>
      "That arrow was rubbed out before the trial, so it can't be put back until the trial ends."
    :no_dead_end_yet => "No dead end follows from the supposed duck yet. Place the ducks that it forces, since only those count."
    :hint_is_off => "Hint is off in a trial, since it would give the answer away."
  }
}

pub fn progress(pond: Pond, notes: Notes) -> Text {
  if pond.pads.first_where(pad => notes.missing(pond, pad) < 0) is some(pad) {
    return "Too many ripples! {shortfall(pond, notes, pad)}"
  }

  waiting = pond.pads.filter(pad => notes.missing(pond, pad) > 0)
  if notes.ducks.size == pond.duck_count and waiting.first() is some(pad) {
    return "That's every duck, but not every ripple. {shortfall(pond, notes, pad)}"
  }

  if notes.ducks.is_empty() {
    "Each duck trails a V of ripples along the two diagonals behind it. A lily pad counts the arms that cross it, and reeds stop an arm short."
  } else {
    "{waiting.size.with_noun("pad is", "pads are")} still waiting for ripples. Tap a full pad to rub out the arrows that would send it more."
  }
}

pub fn trial_title(supposed: Duck, refutation: Refutation?) -> Text {
  supposing = "Supposing {supposed.cell.name()} {supposed.heading.name}"
  found = refutation else return "{supposing}."
  pad = found.dead_end.pad() else return "{supposing}: dead end at the number of ducks."
  "{supposing}: dead end at {pad.name()}."
}

// It names the ducks that were counted, since the trial may have others.
pub fn refutation(found: Refutation) -> Text {
  cells = found.forced.map(duck => duck.cell.name())
  cause = match cells {
    [] => ""
    [only] => "That forces the duck at {only}. "
    [.., last] => "That forces the ducks at {cells[..cells.size - 1].join(", ")} and {last}. "
  }

  "{cause}Then {failure(found.dead_end)}. {verdict(found)}"
}

pub fn verdict(found: Refutation) -> Text {
  var sentence = "The supposed duck can be ruled out"
  if not found.twins.is_empty() {
    sentence += ", along with {found.twins.size.with_noun("twin", "twins")}"
  }

  if found.rests_on_notes { sentence += ", but only if the earlier notes are right" }
  "{sentence}."
}

fn failure(found: DeadEnd) -> Text {
  match found {
    :too_many_arms(pad) => "{pad.cell.name()} has too many arms"
    :too_few_ducks(pad, missing, ducks_left) =>
      "{pad.cell.name()} needs {arms(missing)} with {ducks_left.with_noun("duck", "ducks")} left"
    :too_few_arrows(need) => {
      fitting = match need.sources.size {
        0 => "no arrow fits"
        1 => "only 1 arrow fits"
        else => "only {need.sources.size} arrows fit"
      }

      pad = need.pad else return "the flock is {need.missing} short, and {fitting}"
      "{pad.name()} needs {arms(need.missing)}, and {fitting}"
    }
  }
}

// What's in a cell, for someone who can't see the canvas.
pub fn contents(pond: Pond, notes: Notes, cell: Cell) -> Text {
  if pond.pad_at(cell) is some(pad) { return shortfall(pond, notes, pad) }
  if pond.reeds.has(cell) { return "{cell.name()} has reeds." }
  if notes.duck_at(cell) is some(duck) {
    return "{cell.name()} has a duck facing {duck.heading.name}."
  }

  headings = notes.arrows.filter(arrow => arrow.cell == cell).map(arrow => arrow.heading.name)
  if headings.is_empty() { return "{cell.name()} has no arrows." }
  "{cell.name()} has arrows: {headings.join(", ")}."
}

// What a trial's marks in a cell show, as a sentence to follow its contents.
pub fn trial_marks(trial: Trial, notes: Notes, failing_pad: Cell?, cell: Cell) -> Text? {
  if failing_pad == cell { return "The trial has reached a dead end here." }
  if notes.duck_at(cell) is some(duck) {
    return match trial.role_of(duck) {
      :earlier => "It's from before the trial, and can't be lifted or turned."
      :supposed => "It's the supposed duck, and can't be lifted or turned."
      :tried => "It was placed in the trial."
    }
  }

  traces = trial.traces(notes).filter(arrow => arrow.cell == cell).map(arrow => arrow.heading.name)
  if traces.is_empty() { none } else { "Rubbed out in the trial: {traces.join(", ")}." }
}

fn shortfall(pond: Pond, notes: Notes, pad: Pad) -> Text {
  "The pad at {pad.cell.name()} wants {arms(pad.number)} and has {pond.arms_at(notes.ducks, pad.cell)}."
}

pub fn arms(count: Int) -> Text { count.with_noun("arm", "arms") }
