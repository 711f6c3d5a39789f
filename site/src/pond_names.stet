// How a pond is named, in addresses and in the journal.
import ./generator { Level }

pub type PondNumber = Int where 1 <= it <= 999_999

pub data PondName { level: Level = :puddle, number: PondNumber = 1 }

// The name as text, such as "lake-12".
pub fn PondName.slug(self) -> Text { "{@level.name}-{@number}" }

pub fn PondName.parse(slug: Str) -> PondName? {
  (level, some(digits)) = slug.cut('-') else return none
  PondName { level: try Level.from_name(level), number: try PondNumber.of(try digits.to_int()) }
}

pub fn PondName.next(self) -> PondName? {
  PondName { ..self, number: try PondNumber.of(@number + 1) }
}

pub fn PondName.previous(self) -> PondName? {
  PondName { ..self, number: try PondNumber.of(@number - 1) }
}
