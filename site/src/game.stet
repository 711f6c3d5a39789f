// The game that's being played, and every way to change it.
import ./generator { Level }
import ./moves { Move, Refusal }
import ./notes { Notes }

import extra/undo

pub var level = Level.puddle

live puzzle = generator.generate(@level, 1)
pub live pond = @puzzle.pond

pub var notes = Notes(@pond)
pub var history = undo.History<Notes>.new()

// Why the latest move did nothing.
pub var refusal: Refusal? = none

pub live is_solved = @notes.solve(@pond)
pub live is_untouched = @notes == Notes(@pond)

pub fn choose_level(level: Level) {
  @level = level
  @notes = Notes(@pond)
  @history.clear()
  @refusal = none
}

pub fn play(move: Move) {
  if @is_solved { return }
  @refusal = none
  current_pond = @pond
  @history.change(edit @notes, (edit it) => moves.play(current_pond, edit it, move)) catch reason {
    @refusal = reason
  }
}

pub fn start_over() {
  if @is_untouched { return }
  @history.record(@notes)
  @notes = Notes(@pond)
  @refusal = none
}

pub fn undo_move() {
  @history.undo(edit @notes)
  @refusal = none
}

pub fn redo_move() {
  @history.redo(edit @notes)
  @refusal = none
}
