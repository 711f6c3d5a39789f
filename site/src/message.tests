import random
import ./generator { Level }
import ./grid { Duck }
import ./moves { Move }
import ./sketches { after, duck_at, puddle }
import ./work { Work }

fn situation(pond: Pond, work: Work, refusal: Refusal? = none) -> Situation {
  Situation {
    pond,
    notes: work.notes,
    trial: work.trial,
    refutation: work.refutation(pond),
    refusal,
  }
}

test "a trial's message is crowded just by a warning, or by twins after a refusal" {
  (supposed, has_twins) = each((duck_at("C2", :south), true), (duck_at("B2", :north), false))
  trying = situation(puddle, after([Move.suppose(supposed)]))
  expect not Message.of(trying).is_crowded
  expect Message.of(Situation { ..trying, has_lost_work: true }).is_crowded
  expect Message.of(Situation { ..trying, has_failed_to_save: true }).is_crowded

  refused = Message.of(Situation { ..trying, refusal: :hint_is_off })
  expect refused.is_crowded == has_twins and refused.text.ends_with("twins.") == has_twins

  warned = Situation { ..situation(puddle, after([])), has_lost_work: true }
  expect not Message.of(warned).is_crowded
}

const proviso = "only if the earlier notes are right"

// Up to two ducks are placed or arrows rubbed out, as often a real duck's as any other.
fn random_moves(pond: Pond, flock: [Duck], edit rng: random.Rng) -> List<Move> {
  arrows = rng.sample(rng.sample(flock, 2) + rng.sample(pond.possible_ducks(), 2), rng.below(3))
  var played = List<Move>()
  for arrow in arrows {
    played.push(if rng.below(2) == 0 { :place(arrow) } else { :toggle_arrow(arrow) })
  }

  played
}

test "Rule out sounds certain just on a fresh pond, whether other notes are right or wrong" {
  set_time_limit(120s)
  puzzle = generator.generate(each(Level.puddle, Level.pond, Level.lake), 1)
  (pond, flock) = (puzzle.pond, puzzle.flock)
  var rng = random.new(pond.size), seen = Set<Text>()
  for _ in 0..300 {
    var work = Work(Notes(pond))
    before = random_moves(pond, flock, edit rng)
    supposed = rng.sample(flock + rng.sample(pond.possible_ducks(), flock.size), 1)[0]
    for move in before + [Move.suppose(supposed)] + random_moves(pond, flock, edit rng) {
      work.play(pond, move) catch _ { continue }
    }

    found = work.refutation(pond) else continue
    earlier = work.settled()
    is_fresh = earlier.ducks.is_empty() and earlier.arrows.size == pond.possible_ducks().size
    is_right =
      earlier.ducks.all(duck => flock.has(duck)) and flock.all(duck => earlier.arrows.has(duck))
    takes_real_duck = (found.twins + [supposed]).any(arrow => flock.has(arrow))
    seen.add(if is_fresh { "fresh" } else if is_right { "right" } else { "wrong" })
    if takes_real_duck { seen.add("harmful") }

    for refusal in [none, some(Refusal.hint_is_off)] {
      message = Message.of(situation(pond, work, refusal: refusal)).text
      if not message.contains("can be ruled out") { continue }
      expect message.contains(proviso) or not takes_real_duck
      expect message.contains(proviso) == not is_fresh
    }
  }

  expect seen.size == 4
}
