// Helpers for page tests, which write the browser's journal and read it back.
import json
import ../../generator
import ../../journal { Journal }
import ../../moves { Move }
import ../../pond { Pond }
import ../../pond_names { PondName }
import ../../sketches { marks }
import ../../work { Work }
import ./playing { Player }

pub fn pond_named(name: PondName) -> Pond { generator.generate(name.level, name.number).pond }

// The text of a journal that has this work on these ponds. It was left open at the first of them,
// unless `latest` names another.
pub fn journal_of(sheets: [(PondName, Work)], latest: PondName? = none) -> Text {
  var journal = Journal()
  for (name, work) in sheets { journal.write(name, pond_named(name), work) }
  journal.visit(latest else sheets[0].0)
  json.encode(journal)
}

// The same journal, with one more sheet, which can't be read.
pub fn with_damaged_sheet(journal: Str) -> Text {
  journal.replace(`"sheets":{`, `"sheets":{"lake-1":7,`)
}

fn saved_journal(player: Player) -> Journal {
  json.decode<Journal>(player.tab.stored(:local, "journal") else panic("nothing is saved"))
}

pub fn saved_work(player: Player, name: PondName) -> Work {
  saved_journal(player).work_on(name, pond_named(name))
}

pub fn saved_marks(player: Player, name: PondName) -> List<Text> {
  pond = pond_named(name)
  marks(pond, saved_journal(player).work_on(name, pond).notes)
}

// Saves a move as another tab would. A tab that the browser has frozen doesn't hear of it.
pub fn play_elsewhere(player: Player, name: PondName, move: Move, is_heard: Bool = true) {
  pond = pond_named(name)
  var journal = saved_journal(player), work = journal.work_on(name, pond)
  work.play(pond, move)
  journal.write(name, pond, work)
  player.tab.store(:local, "journal", json.encode(journal), is_heard: is_heard)
}
