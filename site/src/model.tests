// A slow and plain version of the rules, which shares no logic with the real ones.
import ./grid { Cell, Duck, Heading }
import ./pond { Pad, Pond }

fn steps_behind(heading: Heading) -> [(Int, Int); 2] {
  match heading {
    :north => [(-1, 1), (1, 1)]
    :south => [(-1, -1), (1, -1)]
    :east => [(-1, -1), (-1, 1)]
    :west => [(1, -1), (1, 1)]
  }
}

// Walks along every arm, and returns how often each pad was crossed.
pub fn counts(pond: Pond, flock: [Duck]) -> List<Int> {
  var crossings = List.filled(pond.pads.size, 0)
  for duck in flock {
    for (across, down) in steps_behind(duck.heading) {
      var column: Int = duck.cell.column + across, row: Int = duck.cell.row + down
      while 0 <= column < pond.size and 0 <= row < pond.size {
        cell = Cell { column, row }
        if pond.reeds.has(cell) { break }
        if pond.pads.find_where(pad => pad.cell == cell) is some(at) { crossings[at] += 1 }
        column += across
        row += down
      }
    }
  }

  crossings
}

// Whether a duck's wake crosses a cell.
pub fn reaches(pond: Pond, duck: Duck, cell: Cell) -> Bool {
  counts(Pond { ..pond, pads: [Pad { cell, number: 0 }] }, [duck]) == [1]
}

// The other arrows that add just what this one does to each pad's count, if it adds anything.
pub fn twins(pond: Pond, arrow: Duck, arrows: [Duck]) -> List<Duck> {
  crossed = counts(pond, [arrow])
  if crossed.sum() == 0 { return [] }
  arrows.filter(other => other != arrow and counts(pond, [other]) == crossed)
}

// Tries every flock, and gives up on one only when a pad has too many arms or can't get enough.
pub fn answers(pond: Pond) -> List<List<Duck>> {
  var choices = List<(Duck, List<Int>)>()
  for row in 0..pond.size {
    for column in 0..pond.size {
      cell = Cell { column, row }
      if pond.reeds.has(cell) or pond.pads.any(pad => pad.cell == cell) { continue }
      for heading in Heading.all {
        duck = Duck { cell, heading }
        choices.push((duck, counts(pond, [duck])))
      }
    }
  }

  search(choices, pond.pads.map(pad => Int(pad.number)), pond.duck_count)
}

fn search(choices: [(Duck, List<Int>)], missing: [Int], ducks_left: Int) -> List<List<Duck>> {
  var found = List<List<Duck>>()
  if ducks_left == 0 {
    if missing.all(arms => arms == 0) { found.push([]) }
    return found
  }

  fitting = choices.filter(choice => fits(choice.1, missing))
  for pad, arms in missing {
    if fitting.sum(choice => choice.1[pad]) < arms { return found }
  }

  for at, (duck, crossings) in fitting {
    still_missing = List.filled_by(missing.size, pad => missing[pad] - crossings[pad])
    for rest in search(fitting[at + 1..], still_missing, ducks_left - 1) {
      if rest.all(other => other.cell != duck.cell) { found.push(rest + [duck]) }
    }
  }

  found
}

pub fn fits(crossings: [Int], missing: [Int]) -> Bool {
  for pad, arms in crossings {
    if arms > missing[pad] { return false }
  }

  true
}

// A clue, with how much it still needs and the arrows that fit it. It's named by its pad's cell, or
// as "flock".
pub data Clue { name: Text, needs: Int, fitting: List<Duck> }

pub fn clues(pond: Pond, ducks: [Duck], arrows: [Duck]) -> List<Clue> {
  arrived = counts(pond, ducks)
  room = List.filled_by(arrived.size, at => max(pond.pads[at].number - arrived[at], 0))
  fitting = arrows.filter(arrow => {
    ducks.all(duck => duck.cell != arrow.cell) and fits(counts(pond, [arrow]), room)
  })

  var found: List<Clue> = [Clue { name: "flock", needs: pond.duck_count - ducks.size, fitting }]
  for at, pad in pond.pads {
    found.push(Clue {
      name: pad.cell.name(),
      needs: pad.number - arrived[at],
      fitting: fitting.filter(arrow => reaches(pond, arrow, pad.cell)),
    })
  }

  found
}

// The names of the clues that put these notes at a dead end.
pub fn failing(pond: Pond, ducks: [Duck], arrows: [Duck]) -> List<Text> {
  ducks_left = pond.duck_count - ducks.size
  clues(pond, ducks, arrows)
    .filter(clue => clue.needs < 0 or clue.needs > ducks_left or clue.fitting.size < clue.needs)
    .map(clue => clue.name)
}

pub fn forced(pond: Pond, ducks: [Duck], arrows: [Duck]) -> List<Duck> {
  clues(pond, ducks, arrows)
    .filter(clue => clue.fitting.size == clue.needs)
    .flat_map(clue => clue.fitting)
}
