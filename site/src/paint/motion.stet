// How long things have been on the pond, so that they can arrive gently.
import ../grid { Cell, Duck }
import ../notes { Notes }
import ../pond { Pond }
import ../swim { Swim }

// The ages are in seconds. A flower's is how long its pad has had just the arms that it wants.
pub data Motion {
  ducks: Map<Duck, F64> = Map(),
  flowers: Map<Cell, F64> = Map(),
  swim: Swim? = none,
}

pub fn Motion.advance(edit self, pond: Pond, notes: Notes, seconds: F64) {
  @grow(pond, notes, seconds)
  if not notes.is_solution(pond) {
    @swim = none
  } else if edit @swim is some(swim) and swim.pond == pond {
    swim.advance(seconds)
  } else {
    @swim = Swim(pond, notes.ducks)
  }
}

// For someone who wants less motion, everything arrives at once and the flock stays put.
pub fn Motion.settle(edit self, pond: Pond, notes: Notes) {
  @grow(pond, notes, 10.0)
  @swim = none
}

fn Motion.grow(edit self, pond: Pond, notes: Notes, seconds: F64) {
  // The zeros are right from the start, so they save their flowers for the end.
  is_solved = notes.is_solution(pond)
  flowering =
    pond.pads.filter(pad => is_solved or (pad.number > 0 and notes.missing(pond, pad) == 0))
  @ducks = Map.of(notes.ducks, duck => (duck, (@ducks.get(duck) else 0.0) + seconds))
  @flowers = Map.of(flowering, pad => (pad.cell, (@flowers.get(pad.cell) else 0.0) + seconds))
}

// Goes from 0 to 1 as `progress` does, and overshoots a little on the way.
pub fn spring(progress: F64) -> F64 {
  left = 1.0 - progress.clamp(0.0, 1.0)
  1.0 - 2.7 * left * left * left + 1.7 * left * left
}
