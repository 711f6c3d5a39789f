// All of a player's work on a pond, and how a move or the end of a trial changes it.
import ./grid { Duck }
import ./moves { Move, Refusal, is_allowed, is_lawful, leaves_arrow, leaves_duck }
import ./notes { Notes, lead_to }
import ./pond { Pond, is_answer }
import ./refutations { Refutation, has_twin }
import ./trials { Trial }

// `notes` has what's showing, including what a trial has done.
pub type Work { pub readonly notes: Notes, pub readonly trial: Trial? = none }
  claim if @trial is some(trial) { trial.underlies(@notes) }

pub fn Work.new(take notes: Notes) -> Work { Work { notes } }

// Takes up a trial where it was left. It's none if the notes don't build on the trial's start.
pub fn Work.resume(take trial: Trial, take notes: Notes) -> Work? {
  if trial.underlies(notes) { Work { notes, trial } } else { none }
}

// The notes that no trial has a part in.
pub fn Work.settled(self) -> read Notes {
  if @trial is some(trial) { trial.earlier } else { @notes }
}

pub proof fn settled_notes_are_lawful(work: Work, pond: Pond) {
  claim if is_lawful(work.notes, pond) { is_lawful(work.settled(), pond) }

  pigeonhole(work.settled().ducks, duck => duck, work.notes.ducks)
}

pub fn Work.play(edit self, pond: Pond, move: Move) {
  claim if fails { identical(self, old self) }
  claim if is_lawful(old @notes, pond) {
    succeeds
      == (is_allowed(move, pond, old @notes)
        and not (old @trial is some(trial) and trial.forbids(move, old @notes)))
  }

  claim if succeeds {
    every duck: Duck {
      @notes.ducks.has(duck) == leaves_duck(move, old @notes, duck)
        and @notes.arrows.has(duck) == leaves_arrow(move, pond, old @notes, duck)
    }
  }

  // A trial remembers the notes that it began from, and no move but a win changes or ends it.
  claim if succeeds {
    if is_answer(pond, @notes.ducks) {
      @trial is none
    } else if move is :suppose(duck) {
      @trial is some(trial) and identical(trial.earlier, old @notes) and trial.supposed == duck
    } else {
      identical(@trial, old @trial)
    }
  }

  if @trial is some(trial) and trial.objection(pond, move) is some(reason) { fail reason }
  var notes = copy @notes
  moves.play(pond, edit notes, move)
  trial = if notes.is_solution(pond) {
    none
  } else if move is :suppose(supposed) {
    some(Trial { earlier: @notes, supposed })
  } else {
    @trial
  }

  self = Work { notes, trial }
}

pub fn Work.refutation(self, pond: Pond) -> Refutation? {
  // So what's claimed of a refutation holds of this trial, with the ducks that are showing.
  claim if @trial is some(trial) and Refutation.of(trial, pond, @notes.ducks) returns found {
    result == found
  }

  Refutation.of(try @trial, pond, @notes.ducks)
}

pub type Ending = keep | take_back | rule_out

pub fn Work.end_trial(edit self, pond: Pond, ending: Ending) {
  claim if fails { identical(self, old self) and ending == :rule_out } else { @trial is none }
  claim if ending == :rule_out
      and old @trial is not none
      and (old self).refutation(pond) returns found {
    succeeds == (found is not none)
  }

  claim if ending == :keep { identical(@notes, old @notes) }
  claim if ending == :take_back { identical(@notes, (old self).settled()) }
  claim if ending == :rule_out
      and old @trial is some(trial)
      and (old self).refutation(pond) returns some(found) {
    @notes.arrows == trial.earlier.arrows.filter(
      arrow => arrow != trial.supposed and not found.twins.has(arrow)
    )
  }

  // Rule out leaves just the earlier ducks, and changes no earlier arrow but the supposed duck's
  // and its twins'.
  claim if succeeds and ending == :rule_out and old @trial is some(trial) {
    @notes.ducks == trial.earlier.ducks
      and not @notes.arrows.has(trial.supposed)
      and every arrow: Duck {
        @notes.arrows.has(arrow) == trial.earlier.arrows.has(arrow)
          or arrow == trial.supposed
          or has_twin(trial, pond, arrow)
      }
  }

  // If the notes were right before the trial, Rule out never rubs out a real duck's arrow.
  claim every answer: List<Duck> {
    if succeeds and ending == :rule_out and lead_to((old self).settled(), pond, answer) {
      every duck in answer {
        @notes.arrows.has(duck) == (old self).settled().arrows.has(duck)
      }
    }
  }

  trial = @trial else return
  var notes = if ending == :keep { @notes } else { trial.earlier }
  if ending == :rule_out {
    found = @refutation(pond) else fail Refusal.no_dead_end_yet
    notes.rub_out(found.twins + [trial.supposed])
  }

  self = Work { notes }
}
