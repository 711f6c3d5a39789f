// What's kept between visits: the notes on each pond, and where the player has got to.
import json { Json }
import ./generator { Level }
import ./grid { Duck }
import ./moves { is_lawful }
import ./notes { Notes }
import ./pond { Pond, is_answer }

pub type PondNumber = Int where 1 <= it <= 999_999

pub data PondName { level: Level = :puddle, number: PondNumber = 1 }

// The name in addresses and in storage, such as "lake-12".
pub fn PondName.slug(self) -> Text { "{@level.name}-{@number}" }

pub fn PondName.parse(slug: Str) -> PondName? {
  (level, some(digits)) = slug.cut('-') else return none
  PondName { level: try Level.from_name(level), number: try PondNumber.of(try digits.to_int()) }
}

pub fn PondName.next(self) -> PondName? {
  PondName { ..self, number: try PondNumber.of(@number + 1) }
}

pub fn PondName.previous(self) -> PondName? {
  PondName { ..self, number: try PondNumber.of(@number - 1) }
}

// One pond's notes. Ducks and arrows are written as in "B2n", for B2 facing north.
data Sheet is Json { ducks: List<Text> = [], rubbed_out: List<Text> = [], was_solved: Bool = false }

// `recent` has the pond that was last open at each level, with the latest at the end.
// `has_lost_sheet` is true from the reading of a damaged sheet until the next change.
pub type Journal {
  sheets: Map<Text, Sheet> = Map(),
  recent: List<Text> = [],
  pub readonly has_lost_sheet: Bool = false,
}

pub Journal is Json {
  is_saved = true
  skip has_lost_sheet
}

pub fn Journal.new() -> Journal { Journal {} }

pub fn Journal.read(text: Str) -> Journal? {
  if json.try_decode<Journal>(text) is some(whole) { whole } else { salvage(text) }
}

// Reads each part by itself, so that damage to one costs no other. It's none if the sheets can't
// even be told apart.
fn salvage(text: Str) -> Journal? {
  lenient = json.Options { allow_duplicates: true, keep_deeper_raw: true }
  saved = json.parse_with(text, lenient) catch _ { return none }
  if saved.root().as_object() is none { return none }

  var journal = Journal { recent: json.try_decode<List<Text>>(saved.at("recent").json()) else [] }
  if not saved.at("sheets").has_value() { return journal }
  for member in try saved.at("sheets").as_object() {
    if json.try_decode<Sheet>(member.value.json()) is some(sheet)
        and not journal.sheets.has(member.name) {
      journal.sheets[member.name] = sheet
    } else {
      journal.has_lost_sheet = true
    }
  }

  journal
}

fn code(duck: Duck) -> Text { "{duck.cell.name()}{duck.heading.name[..1]}" }

// The pond's sheet lists just these notes' ducks, and the arrows that they lack.
spec fn Journal.has_saved(self, name: PondName, pond: Pond, notes: Notes) -> Bool {
  sheet = @sheets.get(name.slug()) else return false
  every duck: Duck {
    sheet.ducks.has(code(duck)) == notes.ducks.has(duck)
      and sheet.rubbed_out.has(code(duck))
        == (pond.is_open(duck.cell) and not notes.arrows.has(duck))
  }
}

spec fn Journal.was_solved(self, name: PondName) -> Bool {
  @sheets.get(name.slug()) is some(sheet) and sheet.was_solved
}

pub fn Journal.write(edit self, name: PondName, pond: Pond, notes: Notes) {
  claim @has_saved(name, pond, notes)
  claim every slug, kept in old @sheets { slug == name.slug() or @sheets.get(slug) == kept }
  claim @recent == old @recent

  // A pond is marked as solved by an answer, and by nothing else, and then it stays marked.
  claim @was_solved(name) == ((old self).was_solved(name) or is_answer(pond, notes.ducks))

  // No two ducks are written alike.
  prove every first: Duck {
    every second: Duck {
      if code(first) == code(second) { first == second }
    }
  }

  edit sheet = @sheets.get_or_insert(name.slug(), Sheet {})
  sheet.ducks = notes.ducks.map(code)
  sheet.rubbed_out = pond.possible_ducks().filter(arrow => not notes.arrows.has(arrow)).map(code)
  if notes.solve(pond) { sheet.was_solved = true }
  @has_lost_sheet = false
}

pub fn Journal.notes_on(self, name: PondName, pond: Pond) -> Notes {
  // This holds even if what was saved has been tampered with.
  claim is_lawful(result, pond)

  // Notes that `write` saved come back with the same ducks and arrows.
  claim every saved: Notes {
    if @has_saved(name, pond, saved) and is_lawful(saved, pond) {
      every duck: Duck {
        result.ducks.has(duck) == saved.ducks.has(duck)
          and result.arrows.has(duck) == (saved.arrows.has(duck) and pond.is_open(duck.cell))
      }
    }
  }

  var notes = Notes(pond)
  sheet = @sheets.get(name.slug()) else return notes
  possible = pond.possible_ducks()
  for done, duck in possible {
    invariant every other: Duck {
      notes.arrows.has(other)
        == (pond.is_open(other.cell)
          and not (possible[..done].has(other) and sheet.rubbed_out.has(code(other))))
    }

    invariant every saved: Notes {
      if @has_saved(name, pond, saved) and is_lawful(saved, pond) {
        every other: Duck {
          notes.ducks.has(other) == (possible[..done].has(other) and saved.ducks.has(other))
        }
      }
    }

    // There's room for each saved duck, since those placed so far are all among the saved.
    prove every saved: Notes {
      if (every other in notes.ducks { saved.ducks.has(other) }) and saved.ducks.has(duck) {
        notes.ducks.has(duck) or notes.ducks.size < saved.ducks.size
      }
    } by {
      pigeonhole(notes.ducks, other => other, saved.ducks)
    }

    written = code(duck)
    if sheet.rubbed_out.has(written) { notes.rub_out([duck]) }
    if sheet.ducks.has(written) and notes.ducks.size < pond.duck_count { notes.place(duck) }
  }

  notes
}

pub fn Journal.visit(edit self, name: PondName) {
  // Opening a pond costs no pond its notes.
  claim identical(@sheets, old @sheets)

  @recent.retain(slug => PondName.parse(slug)?.level != name.level)
  @recent.push(name.slug())
  @has_lost_sheet = false
}

pub fn Journal.latest(self) -> PondName { @recent_names().last() else PondName {} }

pub fn Journal.latest_at(self, level: Level) -> PondName {
  @recent_names().last_where(name => name.level == level) else PondName { level }
}

pub fn Journal.solved_count(self, level: Level) -> Int {
  @sheets.count((slug, sheet) => sheet.was_solved and PondName.parse(slug)?.level == level)
}

fn Journal.recent_names(self) -> List<PondName> { @recent.filter_map(slug => PondName.parse(slug)) }
