// Puts one frame together, from the water up.
import browser
import math { pi }
import ../grid { Cell, Duck, column_name }
import ../layout { Point, ahead, center }
import ../lesson { Lesson }
import ../moves { Move }
import ../notes { Notes }
import ../pond { Pond }
import ../swim { Swim }
import ../trials { Trial }
import ./advice
import ./arrows
import ./badges
import ./brush { Pen, faded, fill, label, noise, placed, ring, stroke }
import ./ducks { Breed }
import ./motion { Motion, spring }
import ./plants
import ./scenery
import ./wakes

// All that a frame shows.
pub data Scene {
  pond: Pond,
  notes: Notes,
  trial: Trial?,
  failing_pad: Cell?,
  aim: Move?,
  cursor: Cell?,
  lesson: Lesson?,
  is_explained: Bool,
  motion: Motion,
  seconds: F64,
}

pub fn draw_backdrop(pen: Pen, width: F64) {
  brush.start(pen, width / 100.0, 0.0)
  scenery.draw(pen)
}

pub fn draw(pen: Pen, width: F64, scene: Scene) {
  // Every wake is measured against this pond's reeds, whether it's a duck's, a preview's or a
  // hint's.
  claim before wakes.draw(_, pond, _, _, _) { pond == scene.pond }
  claim before wakes.outline(_, pond, _, _) { pond == scene.pond }

  brush.start(pen, layout.cell_width(scene.pond, width), width * layout.margin)
  draw_glints(pen, F64(scene.pond.size), scene.seconds)
  if scene.motion.swim is some(swim) {
    if swim.pace() < 1.0 {
      faded(pen, 1.0 - swim.pace(), () => draw_workings(pen, scene))
    }

    draw_cursor(pen, scene)
    wakes.draw_trails(pen, swim)
    draw_pads(pen, scene, swim.pads)
    draw_swimmers(pen, swim, scene.seconds)
  } else {
    draw_workings(pen, scene)
    draw_pads(pen, scene, scene.pond.pads.map(pad => center(pad.cell)))
    draw_ducks(pen, scene)
    draw_badges(pen, scene)
  }

  draw_reeds(pen, scene)
}

// The marks on the water that are only there for the puzzle.
fn draw_workings(pen: Pen, scene: Scene) {
  draw_grid(pen, scene.pond)
  draw_cursor(pen, scene)
  for duck, age in scene.motion.ducks { wakes.draw(pen, scene.pond, duck, age, scene.seconds) }
  if previewed(scene) is some(duck) { wakes.outline(pen, scene.pond, duck, "#d5f6f8") }
  if scene.trial is some(trial) {
    for arrow in trial.traces(scene.notes) { arrows.draw_trace(pen, arrow) }
  }

  arrows.draw_all(pen, scene.pond, scene.notes, scene.aim)
  if scene.lesson is some(lesson) {
    if scene.is_explained { advice.draw_reason(pen, scene.pond, lesson, scene.seconds) }
    advice.draw_nudge(pen, lesson, scene.seconds)
  }
}

// The duck that the pointer is about to place or suppose.
fn previewed(scene: Scene) -> Duck? {
  match scene.aim {
    some(:place(duck)) => duck
    some(:suppose(duck)) if scene.notes.duck_at(duck.cell) is none => duck
    else => none
  }
}

fn seed_of(cell: Cell) -> F64 { F64(cell.column) * 1.7 + F64(cell.row) * 23.3 }

// Sunlight on the water. Each glint fades in and out, and then turns up somewhere else.
fn draw_glints(pen: Pen, size: F64, seconds: F64) {
  for glint in 0..16 {
    time = seconds / 5.0 + noise(F64(glint))
    age = time - time.floor()
    seed = F64(glint) + 31.0 * time.floor()
    at = Point(noise(seed + 0.2), noise(seed + 0.5)) * (size - 0.6) + Point(age * 0.15, 0.3)
    pen.begin_path()
    pen.move_to(at.x, at.y)
    pen.bezier_curve_to(at.x + 0.15, at.y - 0.08, at.x + 0.25, at.y + 0.08, at.x + 0.4, at.y)
    faded(pen, 0.12 * (pi * age).sin(), () => stroke(pen, 0.025, "white"))
  }
}

fn trace_cell(pen: Pen, cell: Cell) {
  pen.begin_path()
  pen.round_rect(F64(cell.column) + 0.02, F64(cell.row) + 0.02, 0.96, 0.96, [0.14])
}

fn draw_cursor(pen: Pen, scene: Scene) {
  cell = scene.cursor else return
  trace_cell(pen, cell)
  stroke(pen, 0.045, "white")
}

// The cells are checkered because a wake stays on its duck's color, which makes it easy to follow.
fn draw_grid(pen: Pen, pond: Pond) {
  // Each letter is above its column and each number beside its row, as hints name them.
  claim label.calls.size == 2 * pond.size
  claim before label(_, text, at, _, _) {
    any place in 0..pond.size {
      (text == column_name(place) and at.x == F64(place) + 0.5)
        or (text == "{place + 1}" and at.y == F64(place) + 0.5)
    }
  }

  for cell in pond.cells() {
    trace_cell(pen, cell)
    is_light = (cell.column + cell.row) % 2 == 0
    fill(pen, if is_light { "rgb(190 245 240 / 0.09)" } else { "rgb(0 30 50 / 0.07)" })
  }

  height = F64(pond.size) * 0.026
  for line in 0..pond.size {
    middle = F64(line) + 0.5
    label(pen, column_name(line), Point(middle, -0.72 * height), height, "#d9f3ea")
    label(pen, "{line + 1}", Point(-0.72 * height, middle), height, "#d9f3ea")
  }
}

fn draw_pads(pen: Pen, scene: Scene, pad_places: [Point]) {
  // Each pad is drawn once, in order, with its own number and the arms that have reached it.
  claim plants.draw_pad.calls.size == scene.pond.pads.size
  claim before plants.draw_pad(_, number, arrived, _, _) {
    scene.pond.pads.get(plants.draw_pad.calls.size) is some(next)
      and number == next.number
      and arrived == scene.pond.arms_at(scene.notes.ducks, next.cell)
  }

  for i, pad in scene.pond.pads {
    arms = scene.pond.arms_at(scene.notes.ducks, pad.cell)
    seed = seed_of(pad.cell)
    placed(pen, pad_places[i], 0.0, () => {
      plants.draw_pad(pen, pad.number, arms, seed, scene.seconds)
      if scene.motion.flowers.get(pad.cell) is some(age) {
        plants.draw_flower(pen, spring(age * 2.0 - 0.4), seed)
      }
    })
  }
}

fn draw_reeds(pen: Pen, scene: Scene) {
  for cell in scene.pond.reeds {
    placed(pen, center(cell), 0.0, () => plants.draw_reeds(pen, seed_of(cell), scene.seconds))
  }
}

fn draw_ducks(pen: Pen, scene: Scene) {
  for duck, age in scene.motion.ducks {
    is_turning = scene.aim is some(:place(aimed)) and aimed.cell == duck.cell
    if age < 0.7 {
      faded(pen, 0.7 - age, () => ring(pen, center(duck.cell), 0.3 + age * 0.6, 0.04, "white"))
    }

    if not is_turning { draw_sitting_duck(pen, duck, scene.seconds) }
  }

  if previewed(scene) is some(duck) {
    faded(pen, 0.55, () => draw_sitting_duck(pen, duck, scene.seconds))
  }
}

fn draw_badges(pen: Pen, scene: Scene) {
  trial = scene.trial else return
  for duck in scene.notes.ducks { badges.mark_duck(pen, duck.cell, trial.role_of(duck)) }
  if scene.failing_pad is some(pad) { badges.mark_dead_end(pen, pad) }
}

fn draw_sitting_duck(pen: Pen, duck: Duck, seconds: F64) {
  draw_duck(pen, duck.cell, center(duck.cell), ahead(duck.heading).angle(), seconds)
}

fn draw_swimmers(pen: Pen, swim: Swim, seconds: F64) {
  for duck in swim.swimmers { draw_duck(pen, duck.home, duck.at, duck.angle, seconds) }
}

fn draw_duck(pen: Pen, home: Cell, at: Point, angle: F64, seconds: F64) {
  own_time = seconds + seed_of(home)
  placed(
    pen,
    at,
    angle + 0.04 * (own_time * 1.6).sin(),
    () => ducks.draw(pen, Breed.at(home), own_time),
  )
}
