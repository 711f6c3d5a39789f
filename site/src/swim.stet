// The flock's swim once a pond is solved. The ducks set off along their headings, fall into line,
// steer round the reeds and nudge the pads aside. Distances are in cells, and times in seconds.
import ./grid { Cell, Duck }
import ./layout { Point, ahead, center }
import ./pond { Pond }

// The ducks keep still at first, so that the finished pond can be admired.
const pause = 1.2
const cruising_speed = 0.95
const turning_speed = 2.4
const reed_radius = 0.42
const reed_clearance = 0.58
const bank_clearance = 0.3
const ripple_interval = 0.12
pub const ripple_life = 1.9
pub const ripple_half_arc = 0.4

pub data Swimmer { home: Cell, at: Point, angle: F64 }

// A short arc that spreads toward `angle`, from the place where a duck was.
pub data Ripple { at: Point, angle: F64, age: F64 = 0.0 }

pub fn Ripple.radius(self) -> F64 { 0.17 + @age * 0.42 }

fn Ripple.distance_to(self, point: Point) -> F64 {
  nearest = turned(@angle, (point - @at).angle(), ripple_half_arc)
  (@at + Point.toward(nearest) * @radius() - point).length()
}

// `pads` has the place that each of the pond's pads has drifted to.
pub data Swim {
  pond: Pond,
  swimmers: List<Swimmer>,
  pads: List<Point>,
  ripples: List<Ripple> = [],
  lure: Point? = none,
  age: F64 = 0.0,
}

pub fn Swim.new(pond: Pond, flock: [Duck]) -> Swim {
  swimmers = flock.map(duck => Swimmer {
    home: duck.cell,
    at: center(duck.cell),
    angle: ahead(duck.heading).angle(),
  })

  Swim { pond, swimmers, pads: pond.pads.map(pad => center(pad.cell)) }
}

// Rises from 0 to 1 as the flock sets off.
pub fn Swim.pace(self) -> F64 { (@age - pause).clamp(0.0, 1.0) }

pub fn Swim.advance(edit self, seconds: F64) {
  is_ripple_due = ((@age + seconds) / ripple_interval).floor() > (@age / ripple_interval).floor()
  @age += seconds
  if @age <= pause { return }

  @swimmers = List.filled_by(@swimmers.size, i => @paddled(i, seconds * @pace()))
  @pads = List.filled_by(@pads.size, i => @drifted(i, seconds))
  for edit ripple in @ripples { ripple.age += seconds }
  @ripples.retain(ripple => ripple.age < ripple_life)
  if is_ripple_due { @ripples += @swimmers.flat_map(duck => duck.ripples()) }
  for reed in @pond.reeds {
    @ripples.retain(ripple => ripple.distance_to(center(reed)) > reed_radius)
  }
}

// A duck sends a ripple to each side, and as it goes on they make its V.
fn Swimmer.ripples(self) -> List<Ripple> {
  [-1.15, 1.15].map(side => Ripple { at: @at, angle: @angle + side })
}

fn Swim.paddled(self, place: Int, seconds: F64) -> Swimmer {
  duck = @swimmers[place]
  to_goal = @goal(place) - duck.at
  var wish = Point.toward(to_goal.angle())
  for reed in @pond.reeds { wish += push(center(reed), duck.at, 1.05) * 2.6 }
  for other in @swimmers { wish += push(other.at, duck.at, 0.75) * 3.0 }

  // Each duck holds its own heading for a moment before it looks for the others.
  most_turn = turning_speed * seconds * (@age - pause - 1.0).clamp(0.0, 1.0)
  angle = turned(duck.angle, wish.angle(), most_turn)
  hurry = (to_goal.length() * 1.5 - 0.9).clamp(0.3, if place == 0 { 1.0 } else { 1.35 })
  var velocity = Point.toward(angle) * (cruising_speed * hurry)
  for other in @swimmers { velocity += push(other.at, duck.at, 0.8) * 4.0 }
  Swimmer { ..duck, angle, at: @slid(duck.at, velocity * seconds) }
}

// The first duck makes for the lure or else tours the pond, and each of the others follows the one
// before it.
fn Swim.goal(self, place: Int) -> Point {
  if place > 0 { return @swimmers[place - 1].at }
  if @lure is some(lure) { return lure }
  half = F64(@pond.size) / 2.0
  lap = @age * 1.1 / half
  Point(half, half) + Point.toward(lap) * (half * (0.62 + 0.16 * (lap * 2.3).sin()))
}

// A pad's stem draws it home, and whatever touches it pushes it away.
fn Swim.drifted(self, index: Int, seconds: F64) -> Point {
  at = @pads[index]
  var velocity = (center(@pond.pads[index].cell) - at) * 0.35
  for duck in @swimmers { velocity += push(duck.at, at, 0.9) * 6.0 }
  for other in @pads { velocity += push(other, at, 0.85) * 4.0 }
  @slid(at, velocity * seconds)
}

// Where a step ends, once it has slid along any reeds or bank in its way.
fn Swim.slid(self, from: Point, step: Point) -> Point {
  var to = from + step
  for reed in @pond.reeds { to += push(center(reed), to, reed_clearance) }
  far_bank = F64(@pond.size) - bank_clearance
  to = Point(to.x.clamp(bank_clearance, far_bank), to.y.clamp(bank_clearance, far_bank))
  is_wedged = @pond.reeds.any(reed => (to - center(reed)).length() < reed_clearance - 0.03)
  if is_wedged { from } else { to }
}

// Turns an angle the short way toward `goal`, by no more than `most`.
fn turned(angle: F64, goal: F64, most: F64) -> F64 {
  angle + Point.toward(goal - angle).angle().clamp(-most, most)
}

// The step that would take `at` out of reach of `source`. Nothing pushes itself.
fn push(source: Point, at: Point, reach: F64) -> Point {
  distance = (at - source).length()
  if 0.0 < distance < reach { (at - source) * (reach / distance - 1.0) } else { Point {} }
}
