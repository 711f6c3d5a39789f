// What's kept between visits: the notes on each pond, and where the player has got to.
import json { Json }
import ./generator { Level }
import ./grid { Duck }
import ./moves { is_lawful }
import ./notes { Notes }
import ./pond { Pond }

pub type PondNumber = Int where 1 <= it <= 999_999

pub data PondName { level: Level = :puddle, number: PondNumber = 1 }

// The name in addresses and in storage, such as "lake-12".
pub fn PondName.slug(self) -> Text { "{@level.name}-{@number}" }

pub fn PondName.parse(slug: Str) -> PondName? {
  (level, some(digits)) = slug.cut('-') else return none
  PondName { level: try Level.from_name(level), number: try PondNumber.of(try digits.to_int()) }
}

pub fn PondName.next(self) -> PondName? {
  PondName { ..self, number: try PondNumber.of(@number + 1) }
}

pub fn PondName.previous(self) -> PondName? {
  PondName { ..self, number: try PondNumber.of(@number - 1) }
}

// One pond's notes. Ducks and arrows are written as in "B2n", for B2 facing north.
data Sheet is Json { ducks: List<Text> = [], rubbed_out: List<Text> = [], was_solved: Bool = false }

// `recent` has the pond that was last open at each level, with the latest at the end.
pub type Journal { sheets: Map<Text, Sheet> = Map(), recent: List<Text> = [] }
pub Journal is Json

pub fn Journal.new() -> Journal { Journal {} }

fn code(duck: Duck) -> Text { "{duck.cell.name()}{duck.heading.name[..1]}" }

pub fn Journal.write(edit self, name: PondName, pond: Pond, notes: Notes) {
  edit sheet = @sheets.get_or_insert(name.slug(), Sheet {})
  sheet.ducks = notes.ducks.map(code)
  sheet.rubbed_out = pond.possible_ducks().filter(arrow => not notes.arrows.has(arrow)).map(code)
  if notes.solve(pond) { sheet.was_solved = true }
}

pub fn Journal.notes_on(self, name: PondName, pond: Pond) -> Notes {
  // This holds even if what was saved has been tampered with.
  claim is_lawful(result, pond)

  var notes = Notes(pond)
  sheet = @sheets.get(name.slug()) else return notes
  for duck in pond.possible_ducks() {
    written = code(duck)
    if sheet.rubbed_out.has(written) { notes.rub_out([duck]) }
    if sheet.ducks.has(written) and notes.ducks.size < pond.duck_count { notes.place(duck) }
  }

  notes
}

pub fn Journal.visit(edit self, name: PondName) {
  @recent.retain(slug => PondName.parse(slug)?.level != name.level)
  @recent.push(name.slug())
}

pub fn Journal.latest(self) -> PondName { @recent_names().last() else PondName {} }

pub fn Journal.latest_at(self, level: Level) -> PondName {
  @recent_names().last_where(name => name.level == level) else PondName { level }
}

pub fn Journal.solved_count(self, level: Level) -> Int {
  @sheets.count((slug, sheet) => sheet.was_solved and PondName.parse(slug)?.level == level)
}

fn Journal.recent_names(self) -> List<PondName> { @recent.filter_map(slug => PondName.parse(slug)) }
