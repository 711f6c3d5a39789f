// The reasoning behind Rule out: that a trial has shown its supposed duck to be wrong.
import ./dead_ends { DeadEnd, is_at_dead_end }
import ./deduction { supposing }
import ./grid { Duck }
import ./notes { Notes, lead_to }
import ./pond { Pond, is_answer }
import ./trials { Trial }

// How a supposed duck fails: once these forced ducks have joined it, the notes are at a dead end.
// `twins` has those of its twins that fail too. If it rests on earlier notes, a mistake in those
// could be the cause.
pub data Refutation {
  forced: List<Duck>,
  dead_end: DeadEnd,
  twins: List<Duck>,
  rests_on_notes: Bool,
}

// The arrow was showing before the trial, and is a twin of the supposed duck.
pub spec fn has_twin(trial: Trial, pond: Pond, arrow: Duck) -> Bool {
  trial.earlier.arrows.has(arrow)
    and trial.earlier.duck_at(arrow.cell) is none
    and arrow != trial.supposed
    and (any pad in pond.pads { pond.wake_reaches(arrow, pad.cell) })
    and every pad in pond.pads {
      pond.wake_reaches(arrow, pad.cell) == pond.wake_reaches(trial.supposed, pad.cell)
    }
}

// With no other duck's help, a duck on this arrow puts the earlier notes at a dead end.
spec fn fails_alone(arrow: Duck, pond: Pond, earlier: Notes) -> Bool {
  supposing(earlier, arrow) returns _ and is_at_dead_end(supposing(earlier, arrow), pond)
}

// Neither the supposed duck nor a twin that goes with it is in the flock.
spec fn Refutation.spares(self, trial: Trial, flock: [Duck]) -> Bool {
  every duck in flock { duck != trial.supposed and not @twins.has(duck) }
}

// What Rule out would rest on, and what it would rub out. It's none until that has been earned.
// `placed` has the ducks that are on the pond.
pub fn Refutation.of(trial: Trial, pond: Pond, placed: [Duck]) -> Refutation? {
  // When it's earned: at once if the supposed duck fails alone, and only by ducks that are placed.
  claim if fails_alone(trial.supposed, pond, trial.earlier) { result is not none }
  claim if result is some(found) {
    every duck in found.forced { placed.has(duck) }
  }

  // What goes with the supposed duck: only its twins, and each of those that fails alone.
  claim if result is some(found) {
    every arrow in found.twins { has_twin(trial, pond, arrow) }
  }

  claim every arrow: Duck {
    if result is some(found)
        and has_twin(trial, pond, arrow)
        and fails_alone(arrow, pond, trial.earlier) {
      found.twins.has(arrow)
    }
  }

  // What it rests on: any earlier duck or rubbed-out arrow, whether that's right or wrong.
  claim if result is some(found) {
    found.rests_on_notes == any duck: Duck {
      trial.earlier.ducks.has(duck)
        or (pond.is_open(duck.cell) and not trial.earlier.arrows.has(duck))
    }
  }

  // No real duck goes if the earlier notes are right, or if it doesn't rest on them.
  claim every answer: List<Duck> {
    if result is some(found)
        and is_answer(pond, answer)
        and (lead_to(trial.earlier, pond, answer) or not found.rests_on_notes) {
      found.spares(trial, answer)
    }
  }

  Trial { earlier, supposed } = trial
  (forced, dead_end) = try follow(supposed, pond, earlier, placed)

  // A duck may fail just because it takes up a cell that another needs. Then its twin in some other
  // cell could be a real duck, so each twin has to reach a dead end of its own.
  twins = earlier.showing_arrows()
    .filter(arrow => pond.are_twins(supposed, arrow))
    .filter(twin => follow(twin, pond, earlier, placed) is not none)
  Refutation { forced, dead_end, twins, rests_on_notes: not earlier.is_fresh(pond) }
}

// Follows a supposed duck to a dead end, through the placed ducks that it forces. A forced duck
// stays forced until there's a dead end, so whether one is reached doesn't depend on their order.
fn follow(supposed: Duck, pond: Pond, earlier: Notes, placed: [Duck]) -> (List<Duck>, DeadEnd)? {
  claim if fails_alone(supposed, pond, earlier) { result is not none }
  claim if result is some((forced, _)) {
    every duck in forced { placed.has(duck) }
  }

  claim every answer: List<Duck> {
    if result is not none and lead_to(earlier, pond, answer) { not answer.has(supposed) }
  }

  var reached = supposing(earlier, supposed), forced = List<Duck>()
  spec start = reached
  loop {
    invariant identical(reached, start) or not is_at_dead_end(start, pond)
    invariant every answer: List<Duck> {
      if lead_to(earlier, pond, answer) and answer.has(supposed) { lead_to(reached, pond, answer) }
    }

    if dead_ends.find(pond, reached) is some(dead_end) { return (forced, dead_end) }
    duck = try dead_ends.first_forced(placed, pond, reached)
    reached.place(duck)
    forced.push(duck)
  }
}
