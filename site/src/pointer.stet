// Follows the mouse or a finger over the pond.
import ./game
import ./gesture { Gesture, Tool }
import ./layout { Point }
import ./moves { Move }

const left_button = 0
const right_button = 2

pub var tool = Tool.duck
var gesture: Gesture? = none

// The id of the pointer that's down. Any other is ignored until it lifts.
var pressed: Int? = none

// The move that the pointer is about to make.
pub live aim = if not game.is_solved and @gesture is some(gesture) {
  gesture.move(game.pond, game.notes)
} else {
  none
}

pub live position = @gesture?.to

task let_go_between_ponds {
  restart on game.name

  cancel()
}

pub fn choose_tool(tool: Tool) {
  @tool = tool
  cancel()
}

// Once a duck has been supposed, the trial goes on with the Duck tool.
pub fn play(move: Move) {
  if game.play(move) and move is :suppose(_) { choose_tool(:duck) }
}

pub fn press(event: PointerEvent) {
  if is_extra(event) or not [left_button, right_button].has(event.button) { return }
  @pressed = event.id
  @gesture = gesture_at(event)
}

pub fn slide(event: PointerEvent) {
  if is_extra(event) { return }
  if @pressed is none { @gesture = gesture_at(event) }
  if edit @gesture is some(gesture) { gesture.to = point_of(event) }
}

pub fn release(event: PointerEvent) {
  if @pressed != event.id { return }
  if @aim is some(move) { play(move) }
  @pressed = none

  // A finger can't hover, so a pad that it taps keeps its arrows lit.
  if @aim is not some(:tidy(_)) { @gesture = none }
}

pub fn leave(event: PointerEvent) {
  if @pressed is none and not event.touch { cancel() }
}

pub fn cancel() {
  @pressed = none
  @gesture = none
}

fn is_extra(event: PointerEvent) -> Bool { @pressed is some(id) and id != event.id }

fn gesture_at(event: PointerEvent) -> Gesture {
  is_pencil = event.button == right_button or event.shift or event.ctrl
  Gesture {
    tool: if is_pencil { :pencil } else { @tool },
    from: point_of(event),
    to: point_of(event),
  }
}

fn point_of(event: PointerEvent) -> Point {
  bank = event.width * layout.margin
  Point(event.x - bank, event.y - bank) / layout.cell_width(game.pond, event.width)
}
