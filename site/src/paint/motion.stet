// How long things have been on the pond, so that they can arrive gently.
import ../grid { Cell, Duck }
import ../notes { Notes }
import ../pond { Pond }

// The ages are in seconds. A flower's is how long its pad has had just the arms that it wants.
pub data Motion { ducks: Map<Duck, F64> = Map(), flowers: Map<Cell, F64> = Map() }

pub fn Motion.advanced(self, pond: Pond, notes: Notes, seconds: F64) -> Motion {
  flowering = pond.pads.filter(pad => pad.number > 0 and notes.missing(pond, pad) == 0)
  Motion {
    ducks: Map.of(notes.ducks, duck => (duck, (@ducks.get(duck) else 0.0) + seconds)),
    flowers: Map.of(flowering, pad => (pad.cell, (@flowers.get(pad.cell) else 0.0) + seconds)),
  }
}

// Goes from 0 to 1 as `progress` does, and overshoots a little on the way.
pub fn spring(progress: F64) -> F64 {
  left = 1.0 - progress.clamp(0.0, 1.0)
  1.0 - 2.7 * left * left * left + 1.7 * left * left
}
