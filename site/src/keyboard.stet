// Playing by keys. One list of commands feeds both the keys and the help.
import browser
import widgets/shortcuts { Command }
import ./game
import ./grid { Cell, Duck, Heading }
import ./hinting
import ./moves { Move }
import ./pointer
import ./work { Ending }

pub type Action =
  | go(Heading)
  | choose(Heading)
  | touch
  | swap_tool
  | hint
  | undo
  | redo
  | what_if
  | end_trial(Ending)

pub live commands: List<Command<Action>> = [
  Command { id: :go(:north), label: "Move up", keys: "up" },
  Command { id: :go(:west), label: "Move left", keys: "left" },
  Command { id: :go(:south), label: "Move down", keys: "down" },
  Command { id: :go(:east), label: "Move right", keys: "right" },
  Command { id: :touch, label: "Tap a duck or a pad", keys: "x" },
  Command { id: :swap_tool, label: "Duck or pencil", keys: "p" },
  Command { id: :hint, label: "Hint", keys: "h" },
  Command { id: :choose(:north), label: "North arrow", keys: "w" },
  Command { id: :choose(:west), label: "West arrow", keys: "a" },
  Command { id: :choose(:south), label: "South arrow", keys: "s" },
  Command { id: :choose(:east), label: "East arrow", keys: "d" },
  Command { id: :undo, label: "Undo", keys: "mod+z" },
  Command { id: :redo, label: "Redo", keys: "mod+shift+z" },
  Command { id: :what_if, label: "What if", keys: "t" },
  Command { id: :end_trial(:keep), label: "Keep a trial", keys: "k" },
  Command { id: :end_trial(:take_back), label: "Take a trial back", keys: "b" },
  Command { id: :end_trial(:rule_out), label: "Rule out its duck", keys: "r" },
]

var listener = shortcuts.Listener()

// The cell that the keys act on. There's none until they're used.
pub var cursor: Cell? = none

// A pad under the cursor lights its arrows, as it does under the pointer.
pub live aim: Move? = if not game.is_solved
    and @cursor is some(cell)
    and game.pond.pad_at(cell) is some(pad) {
  :tidy(pad)
} else {
  none
}

task hide_cursor_between_ponds {
  restart on game.name, game.is_solved

  hide_cursor()
}

pub fn hide_cursor() { @cursor = none }

pub fn press(event: KeyEvent) {
  chosen = @listener.press(in_latin(event), @commands) else return
  if event.repeat and chosen is not :go(_) | :undo | :redo { return }
  match chosen {
    :hint => hinting.ask()
    :undo => game.undo_move()
    :redo => game.redo_move()
    :swap_tool => pointer.choose_tool(if pointer.tool == :duck { :pencil } else { :duck })
    :what_if => pointer.choose_tool(:what_if)
    :end_trial(ending) => game.end_trial(ending)
    else => act_at_cursor(chosen)
  }
}

// A Latin letter stands for itself, and any other for the letter in its position on a US keyboard.
fn in_latin(event: KeyEvent) -> KeyEvent {
  // Given a position, the listener would go by it for Ctrl with a letter such as é.
  if RegExp(`^\p{Script=Latin}$`, "u").test(event.key) { return KeyEvent { ..event, code: "" } }

  // Some alphabets, such as Thai, have combining marks among their letters.
  if not RegExp(`^[\p{Letter}\p{Mark}]$`, "u").test(event.key) { return event }
  KeyEvent { ..event, key: event.code.strip_prefix("Key") else event.key }
}

fn act_at_cursor(chosen: Action) {
  pointer.cancel()
  Window.focus("pond")

  // The first key only shows the cursor, so that nothing happens where nobody was looking.
  cell = @cursor else {
    @cursor = Cell.at(game.pond.size / 2, game.pond.size / 2)
    return
  }

  match chosen {
    :go(way) => {
      if Cell.at(cell.column + way.dx, cell.row + way.dy) is some(next)
          and game.pond.contains(next) {
        @cursor = next
      }
    }
    :choose(heading) => pointer.play(pointer.tool.move(Duck { cell, heading }))
    else => pointer.play(@aim else :lift(cell))
  }
}
