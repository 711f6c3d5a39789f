// Trying a duck out, in a way that can all be taken back.
import ./dead_ends { DeadEnd, is_at_dead_end }
import ./deduction { supposing }
import ./grid { Cell, Duck }
import ./moves { Move, Refusal, is_allowed, is_lawful, leaves_arrow, leaves_duck }
import ./notes { Notes, lead_to }
import ./pond { Pond, is_answer }

// `earlier` has the notes as they were before the duck was supposed.
pub data Trial { earlier: Notes, supposed: Duck }

pub type Ending = keep | take_back | rule_out

// The notes still have the supposed duck and every earlier one, and no arrow that had gone before.
pub fn Trial.underlies(self, notes: Notes) -> Bool {
  @earlier.duck_at(@supposed.cell) is none
    and notes.ducks.has(@supposed)
    and @earlier.ducks.all(duck => notes.ducks.has(duck))
    and notes.arrows.all(arrow => @earlier.arrows.has(arrow))
}

// A duck is from before the trial, is the supposed one, or has been tried since.
pub type Role = earlier | supposed | tried

pub fn Trial.role_of(self, duck: Duck) -> Role {
  if duck == @supposed { :supposed } else if @earlier.ducks.has(duck) { :earlier } else { :tried }
}

// The arrows that have been rubbed out in the trial, apart from any under a duck.
pub fn Trial.traces(self, notes: Notes) -> List<Duck> {
  @earlier.arrows.filter(arrow => not notes.arrows.has(arrow) and notes.duck_at(arrow.cell) is none)
}

// All of a player's work on a pond. `notes` has what's showing, including what a trial has done.
pub type Work { pub readonly notes: Notes, pub readonly trial: Trial? = none }
  claim if @trial is some(trial) { trial.underlies(@notes) }

pub fn Work.new(take notes: Notes) -> Work { Work { notes } }

// Takes up a trial where it was left. It's none if the notes don't build on the trial's start.
pub fn Work.resume(take trial: Trial, take notes: Notes) -> Work? {
  if trial.underlies(notes) { Work { notes, trial } } else { none }
}

// The notes that no trial has a part in.
pub fn Work.settled(self) -> read Notes {
  if @trial is some(trial) { trial.earlier } else { @notes }
}

pub proof fn settled_notes_are_lawful(work: Work, pond: Pond) {
  claim if is_lawful(work.notes, pond) { is_lawful(work.settled(), pond) }

  pigeonhole(work.settled().ducks, duck => duck, work.notes.ducks)
}

// Whether a trial stands in the way of a move that could otherwise be made.
spec fn Trial.forbids(self, move: Move, notes: Notes) -> Bool {
  move is :suppose(_)
    or not leaves_duck(move, notes, @supposed)
    or (any duck in @earlier.ducks { not leaves_duck(move, notes, duck) })
    or (move is :toggle_arrow(arrow) and not @earlier.arrows.has(arrow))
}

pub fn Work.play(edit self, pond: Pond, move: Move) {
  claim if fails { identical(self, old self) }
  claim if is_lawful(old @notes, pond) {
    succeeds
      == (is_allowed(move, pond, old @notes)
        and not (old @trial is some(trial) and trial.forbids(move, old @notes)))
  }

  claim if succeeds {
    every duck: Duck {
      @notes.ducks.has(duck) == leaves_duck(move, old @notes, duck)
        and @notes.arrows.has(duck) == leaves_arrow(move, pond, old @notes, duck)
    }
  }

  // A trial remembers the notes that it began from, and no move but a win changes or ends it.
  claim if succeeds {
    if is_answer(pond, @notes.ducks) {
      @trial is none
    } else if move is :suppose(duck) {
      @trial is some(trial) and identical(trial.earlier, old @notes) and trial.supposed == duck
    } else {
      identical(@trial, old @trial)
    }
  }

  if @trial is some(trial) and trial.objection(pond, move) is some(reason) { fail reason }
  var notes = copy @notes
  moves.play(pond, edit notes, move)
  trial = if notes.is_solution(pond) {
    none
  } else if move is :suppose(supposed) {
    some(Trial { earlier: @notes, supposed })
  } else {
    @trial
  }

  self = Work { notes, trial }
}

fn Trial.objection(self, pond: Pond, move: Move) -> Refusal? {
  match move {
    :suppose(_) => :already_in_trial
    :place(duck) if duck == @supposed or @earlier.ducks.has(duck) => none
    :place(duck) => @holds(duck.cell)
    :lift(cell) => @holds(cell)
    :toggle_arrow(arrow) if not pond.is_open(arrow.cell) => none
    :toggle_arrow(arrow) if @earlier.arrows.has(arrow) => @holds(arrow.cell)
    :toggle_arrow(arrow) => @holds(arrow.cell) else :arrow_stays_out
    :tidy(_) => none
  }
}

// Why the duck in a cell has to stay, if it does.
fn Trial.holds(self, cell: Cell) -> Refusal? {
  if cell == @supposed.cell { return :supposed_duck_stays }
  if @earlier.duck_at(cell) is not none { :earlier_duck_stays } else { none }
}

// How a supposed duck fails: once these forced ducks have joined it, the notes are at a dead end.
// `twins` has those of its twins that fail too. If it rests on earlier notes, a mistake in those
// could be the cause.
pub data Refutation {
  forced: List<Duck>,
  dead_end: DeadEnd,
  twins: List<Duck>,
  rests_on_notes: Bool,
}

// The arrow was showing before the trial, and is a twin of the supposed duck.
spec fn Trial.has_twin(self, pond: Pond, arrow: Duck) -> Bool {
  @earlier.arrows.has(arrow)
    and @earlier.duck_at(arrow.cell) is none
    and arrow != @supposed
    and (any pad in pond.pads { pond.wake_reaches(arrow, pad.cell) })
    and every pad in pond.pads {
      pond.wake_reaches(arrow, pad.cell) == pond.wake_reaches(@supposed, pad.cell)
    }
}

// What Rule out would rest on, and what it would rub out. It's none until that has been earned.
pub fn Work.refutation(self, pond: Pond) -> Refutation? {
  claim if @trial is some(trial)
      and supposing(trial.earlier, trial.supposed) returns start
      and is_at_dead_end(start, pond) {
    result is not none
  }

  // The page adds no ducks of its own.
  claim if result is some(found) {
    every duck in found.forced { @notes.ducks.has(duck) }
  }

  claim every answer: List<Duck> {
    if result is not none and @trial is some(trial) and lead_to(trial.earlier, pond, answer) {
      not answer.has(trial.supposed)
    }
  }

  // Only twins go with the supposed duck, and each does if it alone leads to a dead end.
  claim if result is some(found) and @trial is some(trial) {
    every arrow in found.twins { trial.has_twin(pond, arrow) }
  }

  claim every arrow: Duck {
    if result is some(found)
        and @trial is some(trial)
        and trial.has_twin(pond, arrow)
        and supposing(trial.earlier, arrow) returns start
        and is_at_dead_end(start, pond) {
      found.twins.has(arrow)
    }
  }

  claim every answer: List<Duck> {
    if result is some(found) and @trial is some(trial) and lead_to(trial.earlier, pond, answer) {
      every arrow in found.twins { not answer.has(arrow) }
    }
  }

  // Any earlier duck or rubbed-out arrow counts, whether it's right or wrong.
  claim if result is some(found) and @trial is some(trial) {
    found.rests_on_notes == any duck: Duck {
      trial.earlier.ducks.has(duck)
        or (pond.is_open(duck.cell) and not trial.earlier.arrows.has(duck))
    }
  }

  // A real duck's arrow is never offered as certain to go, however wrong the notes are.
  claim every answer: List<Duck> {
    if result is some(found) and @trial is some(trial) and is_answer(pond, answer) {
      found.rests_on_notes
        or every duck in answer { duck != trial.supposed and not found.twins.has(duck) }
    }
  }

  Trial { earlier, supposed } = try @trial
  (forced, dead_end) = try follow(supposed, pond, earlier, @notes.ducks)

  // A duck may fail just because it takes up a cell that another needs. Then its twin in some other
  // cell could be a real duck, so each twin has to reach a dead end of its own.
  twins = earlier.showing_arrows()
    .filter(arrow => pond.are_twins(supposed, arrow))
    .filter(twin => follow(twin, pond, earlier, @notes.ducks) is not none)
  Refutation { forced, dead_end, twins, rests_on_notes: not earlier.is_fresh(pond) }
}

// Follows a supposed duck to a dead end, through the placed ducks that it forces. A forced duck
// stays forced until there's a dead end, so whether one is reached doesn't depend on their order.
fn follow(supposed: Duck, pond: Pond, earlier: Notes, placed: [Duck]) -> (List<Duck>, DeadEnd)? {
  claim if supposing(earlier, supposed) returns start and is_at_dead_end(start, pond) {
    result is not none
  }

  claim if result is some((forced, _)) {
    every duck in forced { placed.has(duck) }
  }

  claim every answer: List<Duck> {
    if result is not none and lead_to(earlier, pond, answer) { not answer.has(supposed) }
  }

  var reached = supposing(earlier, supposed), forced = List<Duck>()
  spec start = reached
  loop {
    invariant identical(reached, start) or not is_at_dead_end(start, pond)
    invariant every answer: List<Duck> {
      if lead_to(earlier, pond, answer) and answer.has(supposed) { lead_to(reached, pond, answer) }
    }

    if dead_ends.find(pond, reached) is some(dead_end) { return (forced, dead_end) }
    duck = try dead_ends.first_forced(placed, pond, reached)
    reached.place(duck)
    forced.push(duck)
  }
}

pub fn Work.end_trial(edit self, pond: Pond, ending: Ending) {
  claim if fails { identical(self, old self) and ending == :rule_out } else { @trial is none }
  claim if ending == :rule_out
      and old @trial is not none
      and (old self).refutation(pond) returns found {
    succeeds == (found is not none)
  }

  claim if ending == :keep { identical(@notes, old @notes) }
  claim if ending == :take_back { identical(@notes, (old self).settled()) }
  claim if ending == :rule_out
      and old @trial is some(trial)
      and (old self).refutation(pond) returns some(found) {
    @notes.arrows == trial.earlier.arrows.filter(
      arrow => arrow != trial.supposed and not found.twins.has(arrow)
    )
  }

  // Rule out leaves just the earlier ducks, and changes no earlier arrow but the supposed duck's
  // and its twins'.
  claim if succeeds and ending == :rule_out and old @trial is some(trial) {
    @notes.ducks == trial.earlier.ducks
      and not @notes.arrows.has(trial.supposed)
      and every arrow: Duck {
        @notes.arrows.has(arrow) == trial.earlier.arrows.has(arrow)
          or arrow == trial.supposed
          or trial.has_twin(pond, arrow)
      }
  }

  // If the notes were right before the trial, Rule out never rubs out a real duck's arrow.
  claim every answer: List<Duck> {
    if succeeds and ending == :rule_out and lead_to((old self).settled(), pond, answer) {
      every duck in answer {
        @notes.arrows.has(duck) == (old self).settled().arrows.has(duck)
      }
    }
  }

  trial = @trial else return
  var notes = if ending == :keep { @notes } else { trial.earlier }
  if ending == :rule_out {
    found = @refutation(pond) else fail Refusal.no_dead_end_yet
    notes.rub_out(found.twins + [trial.supposed])
  }

  self = Work { notes }
}
