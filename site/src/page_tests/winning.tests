// Finding the flock, and its swim.
import math { tau }
import test_tabs { css, wait }
import ../generator
import ../layout { Point, center }
import ../sketches { cell_at, duck_at }
import ../swim { Ripple, Swim, ripple_half_arc }
import ./helpers/playing { Player, press_all, settle }

with test_tabs

test "the right flock wins, and can't then be disturbed" {
  player = Player()
  player.solve_first_puddle()
  expect player.tab.is_visible("You found the flock!")
  player.tap("B2", :north)
  expect player.tally() == "3 of 3 ducks"
}

test "a solved pond is counted once, and leads on to the next" {
  player = Player()
  player.solve_first_puddle()
  player.tab.click("Start over")
  player.solve_first_puddle()
  player.tab.click("On to Puddle 2")
  expect player.tab.texts(css(".pager hgroup")) == ["Puddle 2 1 solved"]
  expect player.tally() == "0 of 3 ducks"
}

test "a pond stays solved after the winning move is undone, and after a reload" {
  player = Player()
  player.solve_first_puddle()
  player.tab.click("Undo")
  player.tab.reload()
  expect player.tally() == "2 of 3 ducks" and player.tab.is_visible("1 solved")
}

test "success sets the flock swimming, and Undo brings it home" {
  player = Player()
  player.solve_first_puddle()
  settle()
  expect player.bill("B2") == :north and player.arrows("D1") == "nesw"
  expect ["B1", "C3", "D2"].map(cell => player.plant(cell)) == ["full", "full", "reeds"]
  wait(2s)
  expect player.bill("B2") is none and player.arrows("D1") == ""
  player.tab.click("Undo")
  settle()
  expect player.bill("B2") == :north and player.plant("B1") == "full"
}

test "the flock stays put for someone who wants less motion" {
  player = Player()
  player.tab.set_reduced_motion(true)
  player.solve_first_puddle()
  wait(3s)
  expect player.bill("B2") == :north
  expect player.message() == "You found the flock! Every ripple is accounted for."
}

test "a win offers to lead the flock just while it's swimming" {
  set_time_limit(120s)
  player = Player()
  begins_still = each(false, true)
  player.tab.set_reduced_motion(begins_still)
  player.solve_first_puddle()
  for is_still in [begins_still, not begins_still] {
    player.tab.set_reduced_motion(is_still)
    wait(3s)
    has_left_home = player.bill("B2") is none
    expect player.message().contains("the ducks will follow you") == has_left_home
  }
}

// Only a duck is both opaque and no greener than it's red.
fn expect_flock_to_gather(player: Player, cell: Str, east: F64) {
  wait(8s)
  for _ in 0..4 {
    wait(2s)
    nearby = [(0.0, 0.0), (-0.27, 0.0), (0.28, 0.0), (0.0, -0.3), (0.0, 0.3)]
    colors = nearby.map(((right, down)) => player.color(cell, east + right, down))
    expect colors.any(color => color.a == 255 and color.r >= color.g)
  }
}

test "the swimming flock comes to the pointer" {
  set_time_limit(120s)
  player = Player()
  player.solve_first_puddle()
  player.point("A4", :east)
  expect_flock_to_gather(player, "A4", 0.27)
}

test "the swimming flock comes to the keys' cursor" {
  set_time_limit(120s)
  player = Player()
  player.solve_first_puddle()
  press_all(player, "left left left down")
  expect_flock_to_gather(player, "A4", 0.0)
}

test "the swimming flock's trails are drawn up to the reeds, and through neither clump" {
  set_time_limit(120s)
  player = Player()
  player.solve_first_puddle()
  puddle = player.reader()
  clumps = ["D2", "E2"].map(cell => center(cell_at(cell)))
  var beside = 0
  wait(2s)
  for _ in 0..16 {
    wait(300ms)
    for clump in clumps {
      for turn in 0..24 {
        way = Point.toward(tau * F64(turn) / 24.0)
        expect not puddle.has_foam(clump + way * 0.36)
        if puddle.has_foam(clump + way * 0.5) { beside += 1 }
      }
    }
  }

  expect beside > 0
}

// The points along a ripple that nothing covers, unless it has faded too far to be read.
fn in_plain_sight(swim: Swim, ripple: Ripple) -> List<Point> {
  if ripple.age > 1.0 { return [] }
  covers = swim.pads + swim.swimmers.map(duck => duck.at) + swim.pond.reeds.map(center)
  [-0.9, 0.0, 0.9]
    .map(side => ripple.at + Point.toward(ripple.angle + side * ripple_half_arc) * ripple.radius())
    .filter(at => 0.0 < at.x < 5.0 and 0.0 < at.y < 5.0)
    .filter(at => covers.all(cover => (at - cover).length() > 0.6))
}

test "each ripple of the trails is drawn just where the swim has it" {
  set_time_limit(120s)
  player = Player()
  player.solve_first_puddle()
  puddle = player.reader()
  pond = generator.generate(:puddle, 1).pond
  flock = [duck_at("B2", :north), duck_at("D3", :east), duck_at("B4", :west)]

  // This swim keeps step with the page's, which has ten frames a second.
  var swim = Swim(pond, flock), seen = 0
  for _ in 0..6 {
    wait(1s)
    for _ in 0..10 { swim.advance(0.1) }
    points = swim.ripples.flat_map(ripple => in_plain_sight(swim, ripple))
    expect points.count(at => puddle.has_foam(at)) == points.size
    seen += points.size
  }

  expect seen > 50
}
