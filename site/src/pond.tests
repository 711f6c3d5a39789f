import random
import ./model
import ./sketches { cell_at, duck_at, names, puddle, sketch }

fn wake(pond: Pond, duck: Duck) -> Text {
  pond.cells().filter(cell => pond.wake_reaches(duck, cell)).map(cell => cell.name()).join(" ")
}

test "a wake spreads along the two diagonals behind its duck" {
  pond = sketch(1, [".....", ".....", ".....", ".....", "....."])
  expect wake(pond, duck_at("C3", :north)) == "B4 D4 A5 E5"
  expect wake(pond, duck_at("C3", :east)) == "A1 B2 B4 A5"
  expect wake(pond, duck_at("C3", :south)) == "A1 E1 B2 D2"
  expect wake(pond, duck_at("C3", :west)) == "E1 D2 D4 E5"
  expect wake(pond, duck_at("A1", :south)) == ""
}

test "reeds stop an arm, but pads and the reeds beside it don't" {
  pond = sketch(1, [".#...", "..#1.", "....1", ".....", "....."])
  expect wake(pond, duck_at("C1", :north)) == "B2 D2 A3 E3"
  expect wake(pond, duck_at("A4", :south)) == "B3"
  expect pond.arm(cell_at("A4"), :north_east) == [cell_at("B3")]
  expect pond.arm(cell_at("B3"), :north_east).is_empty()
}

test "a pad counts every arm, even one that passes under another duck" {
  pond = sketch(3, ["....", "....", "..3.", "...."])
  flock = [duck_at("A1", :north), duck_at("B2", :west), duck_at("B4", :south)]
  expect pond.arms_at(flock, cell_at("C3")) == 3
  expect pond.arms_at([], cell_at("C3")) == 0
}

test "an answer has the right number of ducks on open water, and matches every pad" {
  pond = sketch(1, ["...", "1.1", ".#."])
  expect pond.is_solved_by([duck_at("B1", :north)])
  expect not pond.is_solved_by([duck_at("B1", :east)])
  expect not pond.is_solved_by([duck_at("B3", :south)])
  expect not pond.is_solved_by([duck_at("B1", :north), duck_at("A1", :south)])
  expect pond.possible_ducks().size == 24
}

fn twins_of(pond: Pond, arrow: Duck) -> List<Text> {
  names(pond.possible_ducks().filter(other => pond.are_twins(arrow, other)))
}

test "twins reach exactly the same pads, and an arrow that reaches none has no twins" {
  expect twins_of(puddle, duck_at("C2", :south)) == ["A2 south", "D3 south"]
  expect twins_of(puddle, duck_at("E3", :north)) == ["E3 east"]
  expect twins_of(puddle, duck_at("D3", :east)).is_empty()
  expect twins_of(puddle, duck_at("D1", :south)).is_empty()
}

test "every wake on any pond crosses the cells that walking its arms does" (seed: u32) {
  var rng = random.new(seed)
  var pond = Pond { size: rng.between(1, max_size), reeds: [], pads: [], duck_count: 0 }
  cells = pond.cells()
  pond.reeds = rng.sample(cells, rng.below(cells.size / 3 + 1))
  ducks = pond.possible_ducks()

  // With a pad in every cell, even under the ducks and the reeds, no stray arm goes unfelt.
  pond.pads = cells.map(cell => Pad { cell, number: 0 })
  for duck in ducks {
    expect cells.map(cell => Int(pond.arms_at([duck], cell))) == model.counts(pond, [duck])
  }

  expect cells.map(cell => Int(pond.arms_at(ducks, cell))) == model.counts(pond, ducks)
}

test "on any pond, an arrow's twins are those that the plain model finds" (seed: u32) {
  var rng = random.new(seed)
  var pond = Pond { size: rng.between(1, max_size), reeds: [], pads: [], duck_count: 0 }
  for cell in rng.sample(pond.cells(), rng.below(pond.cells().size / 2 + 1)) {
    if rng.below(3) == 0 { pond.reeds.push(cell) } else { pond.pads.push(Pad { cell, number: 0 }) }
  }

  arrows = pond.possible_ducks()
  for arrow in rng.sample(arrows, 3) {
    expect twins_of(pond, arrow) == names(model.twins(pond, arrow, arrows))
  }
}
