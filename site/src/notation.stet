// Notes as two lists of codes, one of their ducks and one of the arrows that are rubbed out.
import ./grid { Duck }
import ./moves { is_lawful }
import ./notes { Notes }
import ./pond { Pond }

// A duck or an arrow is written as in "B2n", for B2 facing north.
pub fn code(duck: Duck) -> Text { "{duck.cell.name()}{duck.heading.name[..1]}" }

pub proof fn no_two_codes_are_alike() {
  claim every first: Duck {
    every second: Duck {
      if code(first) == code(second) { first == second }
    }
  }
}

pub fn rubbed_out_codes(pond: Pond, notes: Notes) -> List<Text> {
  pond.possible_ducks().filter(arrow => not notes.arrows.has(arrow)).map(code)
}

// The lists have just these notes' ducks, and the arrows that they lack.
pub spec fn are_listed(notes: Notes, pond: Pond, ducks: [Text], rubbed_out: [Text]) -> Bool {
  every duck: Duck {
    ducks.has(code(duck)) == notes.ducks.has(duck)
      and rubbed_out.has(code(duck)) == (pond.is_open(duck.cell) and not notes.arrows.has(duck))
  }
}

// The notes that were read have the ducks and arrows of those that were saved.
pub spec fn reads_as(read_back: Notes, saved: Notes, pond: Pond) -> Bool {
  every duck: Duck {
    read_back.ducks.has(duck) == saved.ducks.has(duck)
      and read_back.arrows.has(duck) == (saved.arrows.has(duck) and pond.is_open(duck.cell))
  }
}

// It passes over any code that the pond has no place for.
pub fn read_notes(pond: Pond, ducks: [Text], rubbed_out: [Text]) -> Notes {
  claim is_lawful(result, pond)
  claim every saved: Notes {
    if are_listed(saved, pond, ducks, rubbed_out) and is_lawful(saved, pond) {
      reads_as(result, saved, pond)
    }
  }

  var notes = Notes(pond)
  possible = pond.possible_ducks()
  for done, duck in possible {
    invariant every other: Duck {
      notes.arrows.has(other)
        == (pond.is_open(other.cell)
          and not (possible[..done].has(other) and rubbed_out.has(code(other))))
    }

    invariant every saved: Notes {
      if are_listed(saved, pond, ducks, rubbed_out) and is_lawful(saved, pond) {
        every other: Duck {
          notes.ducks.has(other) == (possible[..done].has(other) and saved.ducks.has(other))
        }
      }
    }

    // There's room for each saved duck, since those placed so far are all among the saved.
    prove every saved: Notes {
      if (every other in notes.ducks { saved.ducks.has(other) }) and saved.ducks.has(duck) {
        notes.ducks.has(duck) or notes.ducks.size < saved.ducks.size
      }
    } by {
      pigeonhole(notes.ducks, other => other, saved.ducks)
    }

    written = code(duck)
    if rubbed_out.has(written) { notes.rub_out([duck]) }
    if ducks.has(written) and notes.ducks.size < pond.duck_count { notes.place(duck) }
  }

  notes
}
