import random
import ./generator { Level }
import ./model
import ./sketches { cell_at, duck_at, puddle, sketch }

fn with_ducks(pond: Pond, ducks: [Duck]) -> Notes {
  var notes = Notes(pond)
  for duck in ducks { notes.place(duck) }
  notes
}

test "a pad fails by too many arms, too few ducks or too few arrows" {
  expect find(puddle, Notes(puddle)) is none
  expect find(puddle, with_ducks(puddle, [duck_at("B2", :east)]))
    == DeadEnd.too_many_arms(Pad { cell: cell_at("A1"), number: 0 })
  expect find(puddle, with_ducks(puddle, [duck_at("D1", :south), duck_at("D3", :east)]))
    == DeadEnd.too_few_ducks(Pad { cell: cell_at("C3"), number: 2 }, 2, 1)
  expect find(puddle, with_ducks(puddle, [duck_at("C2", :south)]))
    == DeadEnd.too_few_arrows(Need { pad: cell_at("C4"), missing: 1, sources: [] })
}

test "the number of ducks can force an arrow, and can fail" {
  bare = sketch(1, ["."])
  last = duck_at("A1", :west)
  var notes = Notes(bare)
  expect first_forced([last], bare, notes) is none
  notes.rub_out(notes.arrows.filter(arrow => arrow != last))
  expect first_forced([last], bare, notes) == last
  notes.rub_out([last])
  expect find(bare, notes) == DeadEnd.too_few_arrows(Need { pad: none, missing: 1, sources: [] })
}

test "dead ends and forced ducks are those that the plain model finds" {
  set_time_limit(120s)
  number = each(1..=3)
  puzzle = generator.generate(each(Level.puddle, Level.pond, Level.lake, Level.marsh), number)
  pond = puzzle.pond
  var rng = random.new(number)
  for _ in 0..30 {
    right = rng.sample(puzzle.flock, rng.below(pond.duck_count))
    var notes = with_ducks(pond, right + rng.sample(pond.possible_ducks(), rng.below(2)))
    notes.rub_out(rng.sample(notes.arrows, rng.below(notes.arrows.size / 2)))

    failing = model.failing(pond, notes.ducks, notes.arrows)
    match find(pond, notes) {
      some(dead_end) => expect failing.has(dead_end.pad()?.name() else "flock")
      none => expect failing.is_empty()
    }

    forced = model.forced(pond, notes.ducks, notes.arrows)
    ducks = rng.sample(pond.possible_ducks(), 20)
    expect first_forced(ducks, pond, notes) == ducks.first_where(duck => forced.has(duck))
  }
}
