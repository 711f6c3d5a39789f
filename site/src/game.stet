// The game that's being played, and every way to change it.
import ./generator { Level }
import ./moves { Move, Refusal }
import ./notes { Notes }

pub var level = Level.puddle

live puzzle = generator.generate(@level, 1)
pub live pond = @puzzle.pond

pub var notes = Notes(@pond)

// Why the latest move did nothing.
pub var refusal: Refusal? = none

pub live is_solved = @notes.solve(@pond)

pub fn choose_level(level: Level) {
  @level = level
  @notes = Notes(@pond)
  @refusal = none
}

pub fn play(move: Move) {
  if @is_solved { return }
  @refusal = none
  moves.play(@pond, edit @notes, move) catch reason { @refusal = reason }
}
