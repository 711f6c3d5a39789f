// What's kept between visits: the notes on each pond, and where the player has got to.
import json { Json }
import ./generator { Level }
import ./moves { is_lawful }
import ./notes { Notes }
import ./pond { Pond, is_answer }
import ./pond_names { PondName }
import ./sheets { Sheet, is_same_work }
import ./work { Work }

part salvage

// `recent` has the pond that was last open at each level, with the latest at the end.
// `has_lost_sheet` is true from the reading of a damaged sheet until the next change.
pub type Journal {
  sheets: Map<Text, Sheet> = Map(),
  recent: List<Text> = [],
  pub readonly has_lost_sheet: Bool = false,
}

pub Journal is Json {
  is_saved = true
  skip has_lost_sheet
}

pub fn Journal.new() -> Journal { Journal {} }

pub fn Journal.read(text: Str) -> Journal? {
  if json.try_decode<Journal>(text) is some(whole) { whole } else { salvage(text) }
}

spec fn Journal.has_saved(self, name: PondName, pond: Pond, work: Work) -> Bool {
  @sheets.get(name.slug()) is some(sheet) and sheet.has(pond, work)
}

spec fn Journal.was_solved(self, name: PondName) -> Bool {
  @sheets.get(name.slug()) is some(sheet) and sheet.was_solved
}

pub fn Journal.write(edit self, name: PondName, pond: Pond, work: Work) {
  claim @has_saved(name, pond, work)
  claim every slug, kept in old @sheets { slug == name.slug() or @sheets.get(slug) == kept }
  claim @recent == old @recent

  // A pond is marked as solved by an answer, and by nothing else, and then it stays marked.
  claim @was_solved(name) == ((old self).was_solved(name) or is_answer(pond, work.notes.ducks))

  @sheets.get_or_insert(name.slug(), Sheet {}).write(pond, work)
  @has_lost_sheet = false
}

pub fn Journal.work_on(self, name: PondName, pond: Pond) -> Work {
  // This holds even if what was saved has been tampered with.
  claim is_lawful(result.notes, pond) and is_lawful(result.settled(), pond)

  // Work that `write` saved comes back with the same ducks, arrows and trial.
  claim every saved: Work {
    if @has_saved(name, pond, saved) and is_lawful(saved.notes, pond) {
      is_same_work(result, saved, pond)
    }
  }

  if @sheets.get(name.slug()) is some(sheet) { sheet.work(pond) } else { Work(Notes(pond)) }
}

pub fn Journal.visit(edit self, name: PondName) {
  // Opening a pond costs no pond its notes.
  claim identical(@sheets, old @sheets)

  @recent.retain(slug => PondName.parse(slug)?.level != name.level)
  @recent.push(name.slug())
  @has_lost_sheet = false
}

pub fn Journal.latest(self) -> PondName { @recent_names().last() else PondName {} }

pub fn Journal.latest_at(self, level: Level) -> PondName {
  @recent_names().last_where(name => name.level == level) else PondName { level }
}

pub fn Journal.solved_count(self, level: Level) -> Int {
  @sheets.count((slug, sheet) => sheet.was_solved and PondName.parse(slug)?.level == level)
}

fn Journal.recent_names(self) -> List<PondName> { @recent.filter_map(slug => PondName.parse(slug)) }
