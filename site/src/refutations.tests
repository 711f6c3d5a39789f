import random
import ./generator { Level }
import ./hints
import ./model
import ./moves { Move, Refusal }
import ./needs
import ./puzzle { Puzzle }
import ./sketches { after, duck_at, marks, names, puddle }
import ./work { Work }

test "Rule out is earned by a forced duck, and rubs out just the arrow if it has no twins" {
  supposed = duck_at("D1", :south)
  var work = after([Move.suppose(supposed)])
  expect work.end_trial(puddle, :rule_out) fails Refusal.no_dead_end_yet
  work.play(puddle, :place(duck_at("D3", :east)))
  work.play(puddle, :toggle_arrow(duck_at("A2", :east)))
  expect work.refutation(puddle)?.forced == [duck_at("D3", :east)]
  work.end_trial(puddle, :rule_out)
  expect work == after([Move.toggle_arrow(supposed)])
}

test "ruling out an arrow that had already gone doesn't put it back" {
  supposed = duck_at("C2", :south)
  var work = after([Move.toggle_arrow(supposed), Move.suppose(supposed)])
  work.end_trial(puddle, :rule_out)
  expect marks(puddle, work.notes) == ["A2 south", "C2 south", "D3 south"]
}

test "a twin goes even if the trial rubbed it out, or put a duck on it" {
  played = each(
    Move.toggle_arrow(duck_at("A2", :south)),
    Move.place(duck_at("A2", :south)),
    Move.place(duck_at("A2", :north)),
  )

  var work = after([Move.suppose(duck_at("C2", :south)), played])
  expect work.refutation(puddle)?.twins.size == 2
  work.end_trial(puddle, :rule_out)
  expect work.notes.ducks.is_empty()
  expect marks(puddle, work.notes) == ["A2 south", "C2 south", "D3 south"]
}

// Each supposed duck fails just because it's in the cell of a real one, which faces another way.
test "a twin that's a real duck stays" {
  (level, number, supposed, twin) = each(
    (Level.pond, 10, duck_at("E2", :north), duck_at("E4", :south)),
    (Level.lake, 1, duck_at("F3", :east), duck_at("D3", :west)),
  )

  puzzle = generator.generate(level, number)
  expect puzzle.pond.are_twins(supposed, twin) and puzzle.flock.has(twin)
  var work = Work(Notes(puzzle.pond))
  work.play(puzzle.pond, :suppose(supposed))
  work.end_trial(puzzle.pond, :rule_out)
  expect marks(puzzle.pond, work.notes) == names([supposed])
}

// If only the real ones stayed, staying would give them away.
test "twins that the trial says nothing against stay, though they aren't real" {
  lake = generator.generate(:lake, 1)
  supposed = duck_at("F3", :south)
  var work = Work(Notes(lake.pond))
  twins = model.twins(lake.pond, supposed, work.notes.arrows)
  expect twins.size == 3 and not twins.any(twin => lake.flock.has(twin))
  work.play(lake.pond, :suppose(supposed))
  work.end_trial(lake.pond, :rule_out)
  expect marks(lake.pond, work.notes) == ["F3 south"]
}

// Whether some order of the `others` comes to a dead end, with each forced when it's added.
fn can_reach_dead_end(pond: Pond, ducks: [Duck], arrows: [Duck], others: [Duck]) -> Bool {
  if not model.failing(pond, ducks, arrows).is_empty() { return true }
  forced = model.forced(pond, ducks, arrows)
  others.any(duck => forced.has(duck) and can_reach_dead_end(pond, ducks + [duck], arrows, others))
}

// Hints make some right notes. Then a duck is supposed, and joined by some that it forces and some
// that it doesn't, in a shuffled order, while other arrows are rubbed out.
fn random_trial(puzzle: Puzzle, edit rng: random.Rng) -> Work {
  pond = puzzle.pond
  var notes = Notes(pond)
  for _ in 0..rng.below(pond.duck_count - 1) { hints.choose(puzzle, notes)?.follow(edit notes) }
  supposed = rng.sample(needs.candidates(pond, notes), 1)[0]
  var chain = notes.ducks + [supposed]
  for _ in 0..rng.below(5) {
    chain += rng.sample(model.forced(pond, chain, notes.arrows), 1)
  }

  var played = (chain + rng.sample(notes.arrows, rng.below(2))).map(duck => Move.place(duck))
  played += rng.sample(notes.arrows, 10).map(arrow => Move.toggle_arrow(arrow))
  rng.shuffle(edit played)

  var work = Work(notes)
  work.play(pond, :suppose(supposed))
  for move in played {
    work.play(pond, move) catch _ { continue }
  }

  work
}

test "Rule out is allowed just when the plain model finds a dead end, in any order of the ducks" {
  set_time_limit(120s)
  level = each(Level.puddle, Level.pond, Level.lake, Level.marsh)
  var rng = random.new(Int(level)), chain_lengths = Set<Int?>()
  for number in 1..=3 {
    puzzle = generator.generate(level, number)
    pond = puzzle.pond
    for _ in 0..40 {
      work = random_trial(puzzle, edit rng)
      Trial { earlier, supposed } = work.trial else continue
      start = earlier.ducks + [supposed]
      found = work.refutation(pond)
      expect (found is not none)
        == can_reach_dead_end(pond, start, earlier.arrows, work.notes.ducks)
      chain_lengths.add(found?.forced.size)

      Refutation { forced, dead_end, .. } = found else continue
      expect not puzzle.flock.has(supposed)
      for done, duck in forced {
        expect model.forced(pond, start + forced[..done], earlier.arrows).has(duck)
      }

      clue = dead_end.pad()?.name() else "flock"
      expect model.failing(pond, start + forced, earlier.arrows).has(clue)
    }
  }

  expect chain_lengths.has(none) and chain_lengths.has(0) and chain_lengths.has(1)
  expect level != :marsh or chain_lengths.has(2)
}

// Whether the trial would still come to a dead end if the supposed duck left its cell free.
fn fails_by_its_wake_alone(pond: Pond, trial: Trial, others: [Duck]) -> Bool {
  var rest = Pond { ..pond, duck_count: pond.duck_count - 1 }
  for at, arms in model.counts(pond, [trial.supposed]) { rest.pads[at].number -= arms }
  can_reach_dead_end(rest, trial.earlier.ducks, trial.earlier.arrows, others)
}

test "Rule out takes just the twins that the plain model rules out, and never a real duck" {
  set_time_limit(120s)
  (level, number) = each((Level.puddle, 1), (Level.pond, 10), (Level.lake, 1), (Level.marsh, 12))
  puzzle = generator.generate(level, number)
  pond = puzzle.pond
  var rng = random.new(number), gone = 0
  for _ in 0..100 {
    work = random_trial(puzzle, edit rng)
    found = work.refutation(pond) else continue
    trial = work.trial else panic("only a trial is refuted")
    Trial { earlier, supposed } = trial
    twins = model.twins(pond, supposed, earlier.arrows)
      .filter(twin => earlier.ducks.all(duck => duck.cell != twin.cell))
    going = twins.filter(twin => {
      can_reach_dead_end(pond, earlier.ducks + [twin], earlier.arrows, work.notes.ducks)
    })

    expect names(found.twins) == names(going)
    expect twins.all(twin => going.has(twin) or twin.cell != supposed.cell)
    expect going == twins or not fails_by_its_wake_alone(pond, trial, work.notes.ducks)
    gone += going.size

    var ended = copy work
    ended.end_trial(pond, :rule_out)
    expect ended.notes.ducks == earlier.ducks
    expect ended.notes.arrows
      == earlier.arrows.filter(arrow => arrow != supposed and not going.has(arrow))
    expect puzzle.flock.all(duck => ended.notes.arrows.has(duck))
  }

  expect gone > 0
}

// Makes each of a marsh's "what if" steps by a trial, and returns how many there were.
fn try_every_what_if(number: Int) -> Int {
  puzzle = generator.generate(:marsh, number)
  var notes = Notes(puzzle.pond), tried = 0
  while hints.choose(puzzle, notes) is some(hint) {
    var work = Work(notes)
    hint.follow(edit notes)
    :deduce(:what_if(_, arrow, _)) = hint else continue
    work.play(puzzle.pond, :suppose(arrow))
    for pad in puzzle.pond.pads {
      work.play(puzzle.pond, :tidy(pad)) catch _ { continue }
    }

    work.end_trial(puzzle.pond, :rule_out)
    expect work == Work(notes)
    tried += 1
  }

  tried
}

test "a trial can make a hint's what-if step, and tapping its full pads costs no arrow" {
  set_time_limit(120s)
  expect try_every_what_if(each(1..=12)) > 0
}
