import random
import ./sketches { after, cell_at, duck_at, names, puddle }

fn refusal_of(edit work: Work, move: Move) -> Refusal? {
  work.play(puddle, move) catch reason { return reason }
  none
}

const groundwork: List<Move> = [:place(duck_at("B2", :north)), :toggle_arrow(duck_at("E1", :south))]

test "a trial can't begin under a duck, off the water, at a dead end or in another" {
  (earlier, cell, reason) = each(
    (Move.place(duck_at("B2", :north)), "B2", Refusal.cell_taken),
    (Move.place(duck_at("B2", :north)), "D2", Refusal.not_open_water),
    (Move.place(duck_at("C2", :south)), "B2", Refusal.already_at_dead_end),
    (Move.toggle_arrow(duck_at("D3", :east)), "B2", Refusal.already_at_dead_end),
    (Move.suppose(duck_at("D3", :east)), "B2", Refusal.already_in_trial),
  )

  var work = after([earlier])
  expect refusal_of(edit work, :suppose(duck_at(cell, :east))) == reason
  expect work == after([earlier])
}

test "a trial holds its supposed duck and the earlier notes, and nothing else" {
  var work = after(groundwork + [Move.suppose(duck_at("D3", :east))])
  before = copy work
  expect work.play(puddle, :lift(cell_at("B2"))) fails Refusal.earlier_duck_stays
  expect work.play(puddle, :place(duck_at("B2", :west))) fails Refusal.earlier_duck_stays
  expect work.play(puddle, :lift(cell_at("D3"))) fails Refusal.supposed_duck_stays
  expect work.play(puddle, :place(duck_at("D3", :west))) fails Refusal.supposed_duck_stays
  expect work.play(puddle, :toggle_arrow(duck_at("D3", :west))) fails Refusal.supposed_duck_stays
  expect work.play(puddle, :toggle_arrow(duck_at("E1", :south))) fails Refusal.arrow_stays_out
  expect work.play(puddle, :toggle_arrow(duck_at("D2", :south))) fails Refusal.not_open_water
  work.play(puddle, :place(duck_at("D3", :east)))
  expect work == before

  work.play(puddle, :place(duck_at("E1", :south)))
  work.play(puddle, :place(duck_at("E1", :west)))
  work.play(puddle, :lift(cell_at("E1")))
  for _ in 0..2 { work.play(puddle, :toggle_arrow(duck_at("E1", :west))) }
  expect names(work.notes.arrows) == names(before.notes.arrows)
}

test "finding the flock keeps the trial, even with the supposed duck" {
  (third, last) = (duck_at("D3", :east), duck_at("B4", :west))
  finish = each([Move.suppose(third), Move.place(last)], [Move.place(third), Move.suppose(last)])
  work = after(groundwork + finish)
  expect work.notes.is_solution(puddle) and work.trial is none
}

fn random_move(pond: Pond, edit rng: random.Rng) -> Move {
  duck = rng.sample(pond.possible_ducks(), 1)[0]
  match rng.below(5) {
    0 => :place(duck)
    1 => :suppose(duck)
    2 => :lift(duck.cell)
    3 => :toggle_arrow(duck)
    else => :tidy(rng.sample(pond.pads, 1)[0])
  }
}

test "whatever a trial did, Take back undoes it all and Keep leaves it" (seed: u32) {
  var rng = random.new(seed), work = after(groundwork)
  before = copy work
  work.play(puddle, :suppose(rng.sample(work.notes.showing_arrows(), 1)[0]))
  for _ in 0..40 {
    work.play(puddle, random_move(puddle, edit rng)) catch _ { continue }
    if work.notes.is_solution(puddle) { return }
  }

  var kept = copy work
  kept.end_trial(puddle, :keep)
  expect kept == Work(work.notes)
  work.end_trial(puddle, :take_back)
  expect work == before
}
