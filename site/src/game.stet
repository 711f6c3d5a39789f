// The game that's being played, and every way to change it.
import ./generator { Level }

pub var level = Level.puddle

live puzzle = generator.generate(@level, 1)
pub live pond = @puzzle.pond

pub fn choose_level(level: Level) { @level = level }
