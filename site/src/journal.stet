// What's kept between visits: the notes on each pond, and where the player has got to.
import json { Json }
import ./generator { Level }
import ./grid { Duck }
import ./moves { is_lawful }
import ./notes { Notes }
import ./pond { Pond, is_answer }
import ./pond_names { PondName }
import ./trials { Trial, Work }

part salvage

// One pond's notes. Ducks and arrows are written as in "B2n", for B2 facing north. In a trial,
// these are the earlier notes, so a page that knows nothing of trials doesn't keep its guesses.
data Sheet is Json {
  ducks: List<Text> = [],
  rubbed_out: List<Text> = [],
  was_solved: Bool = false,
  trial: TrialSheet? = none,
}

// The notes as they stand in a trial, including the supposed duck and the earlier work.
data TrialSheet is Json { supposed: Text, ducks: List<Text>, rubbed_out: List<Text> }

// `recent` has the pond that was last open at each level, with the latest at the end.
// `has_lost_sheet` is true from the reading of a damaged sheet until the next change.
pub type Journal {
  sheets: Map<Text, Sheet> = Map(),
  recent: List<Text> = [],
  pub readonly has_lost_sheet: Bool = false,
}

pub Journal is Json {
  is_saved = true
  skip has_lost_sheet
}

pub fn Journal.new() -> Journal { Journal {} }

pub fn Journal.read(text: Str) -> Journal? {
  if json.try_decode<Journal>(text) is some(whole) { whole } else { salvage(text) }
}

fn code(duck: Duck) -> Text { "{duck.cell.name()}{duck.heading.name[..1]}" }

fn rubbed_out_codes(pond: Pond, notes: Notes) -> List<Text> {
  pond.possible_ducks().filter(arrow => not notes.arrows.has(arrow)).map(code)
}

// The lists have just these notes' ducks, and the arrows that they lack.
spec fn are_listed(notes: Notes, pond: Pond, ducks: [Text], rubbed_out: [Text]) -> Bool {
  every duck: Duck {
    ducks.has(code(duck)) == notes.ducks.has(duck)
      and rubbed_out.has(code(duck)) == (pond.is_open(duck.cell) and not notes.arrows.has(duck))
  }
}

// The pond's sheet has these notes as the ones that no trial has a part in.
spec fn Journal.has_saved(self, name: PondName, pond: Pond, notes: Notes) -> Bool {
  sheet = @sheets.get(name.slug()) else return false
  are_listed(notes, pond, sheet.ducks, sheet.rubbed_out)
}

// The pond's sheet has this work's trial, or like the work it has none.
spec fn Journal.has_saved_trial(self, name: PondName, pond: Pond, work: Work) -> Bool {
  sheet = @sheets.get(name.slug()) else return false
  trial = work.trial else return sheet.trial is none
  sheet.trial is some(saved)
    and saved.supposed == code(trial.supposed)
    and are_listed(work.notes, pond, saved.ducks, saved.rubbed_out)
}

// The notes that were read have the ducks and arrows of those that were saved.
spec fn reads_as(read_back: Notes, saved: Notes, pond: Pond) -> Bool {
  every duck: Duck {
    read_back.ducks.has(duck) == saved.ducks.has(duck)
      and read_back.arrows.has(duck) == (saved.arrows.has(duck) and pond.is_open(duck.cell))
  }
}

spec fn Journal.was_solved(self, name: PondName) -> Bool {
  @sheets.get(name.slug()) is some(sheet) and sheet.was_solved
}

pub fn Journal.write(edit self, name: PondName, pond: Pond, work: Work) {
  claim @has_saved(name, pond, work.settled()) and @has_saved_trial(name, pond, work)
  claim every slug, kept in old @sheets { slug == name.slug() or @sheets.get(slug) == kept }
  claim @recent == old @recent

  // A pond is marked as solved by an answer, and by nothing else, and then it stays marked.
  claim @was_solved(name) == ((old self).was_solved(name) or is_answer(pond, work.notes.ducks))

  // No two ducks are written alike.
  prove every first: Duck {
    every second: Duck {
      if code(first) == code(second) { first == second }
    }
  }

  edit sheet = @sheets.get_or_insert(name.slug(), Sheet {})
  sheet.ducks = work.settled().ducks.map(code)
  sheet.rubbed_out = rubbed_out_codes(pond, work.settled())
  sheet.trial = work.trial.map(trial => TrialSheet {
    supposed: code(trial.supposed),
    ducks: work.notes.ducks.map(code),
    rubbed_out: rubbed_out_codes(pond, work.notes),
  })

  if work.notes.is_solution(pond) { sheet.was_solved = true }
  @has_lost_sheet = false
}

pub fn Journal.work_on(self, name: PondName, pond: Pond) -> Work {
  // This holds even if what was saved has been tampered with.
  claim is_lawful(result.notes, pond) and is_lawful(result.settled(), pond)

  // Work that `write` saved comes back with the same ducks, arrows and trial.
  claim every saved: Work {
    if @has_saved(name, pond, saved.settled())
        and @has_saved_trial(name, pond, saved)
        and is_lawful(saved.notes, pond) {
      reads_as(result.notes, saved.notes, pond)
        and reads_as(result.settled(), saved.settled(), pond)
        and result.trial?.supposed == saved.trial?.supposed
    }
  } by {
    trials.settled_notes_are_lawful(saved, pond)
  }

  sheet = @sheets.get(name.slug()) else return Work(Notes(pond))
  earlier = read_notes(pond, sheet.ducks, sheet.rubbed_out)
  tried = sheet.trial else return Work(earlier)
  notes = read_notes(pond, tried.ducks, tried.rubbed_out)
  supposed = notes.ducks.first_where(duck => code(duck) == tried.supposed) else return Work(earlier)
  trial = Trial { earlier, supposed }
  prove every saved: Work {
    if @has_saved(name, pond, saved.settled())
        and @has_saved_trial(name, pond, saved)
        and is_lawful(saved.notes, pond) {
      trial.underlies(notes)
    }
  } by {
    trials.settled_notes_are_lawful(saved, pond)
    a_trial_still_underlies(saved, trial, notes, pond)
  }

  Work.resume(trial, notes) else Work(earlier)
}

// A trial that was saved isn't mistaken for one that's been tampered with.
proof fn a_trial_still_underlies(saved: Work, trial: Trial, notes: Notes, pond: Pond) {
  claim if saved.trial?.supposed == trial.supposed
      and reads_as(trial.earlier, saved.settled(), pond)
      and reads_as(notes, saved.notes, pond) {
    trial.underlies(notes)
  }
}

fn read_notes(pond: Pond, ducks: [Text], rubbed_out: [Text]) -> Notes {
  claim is_lawful(result, pond)
  claim every saved: Notes {
    if are_listed(saved, pond, ducks, rubbed_out) and is_lawful(saved, pond) {
      reads_as(result, saved, pond)
    }
  }

  var notes = Notes(pond)
  possible = pond.possible_ducks()
  for done, duck in possible {
    invariant every other: Duck {
      notes.arrows.has(other)
        == (pond.is_open(other.cell)
          and not (possible[..done].has(other) and rubbed_out.has(code(other))))
    }

    invariant every saved: Notes {
      if are_listed(saved, pond, ducks, rubbed_out) and is_lawful(saved, pond) {
        every other: Duck {
          notes.ducks.has(other) == (possible[..done].has(other) and saved.ducks.has(other))
        }
      }
    }

    // There's room for each saved duck, since those placed so far are all among the saved.
    prove every saved: Notes {
      if (every other in notes.ducks { saved.ducks.has(other) }) and saved.ducks.has(duck) {
        notes.ducks.has(duck) or notes.ducks.size < saved.ducks.size
      }
    } by {
      pigeonhole(notes.ducks, other => other, saved.ducks)
    }

    written = code(duck)
    if rubbed_out.has(written) { notes.rub_out([duck]) }
    if ducks.has(written) and notes.ducks.size < pond.duck_count { notes.place(duck) }
  }

  notes
}

pub fn Journal.visit(edit self, name: PondName) {
  // Opening a pond costs no pond its notes.
  claim identical(@sheets, old @sheets)

  @recent.retain(slug => PondName.parse(slug)?.level != name.level)
  @recent.push(name.slug())
  @has_lost_sheet = false
}

pub fn Journal.latest(self) -> PondName { @recent_names().last() else PondName {} }

pub fn Journal.latest_at(self, level: Level) -> PondName {
  @recent_names().last_where(name => name.level == level) else PondName { level }
}

pub fn Journal.solved_count(self, level: Level) -> Int {
  @sheets.count((slug, sheet) => sheet.was_solved and PondName.parse(slug)?.level == level)
}

fn Journal.recent_names(self) -> List<PondName> { @recent.filter_map(slug => PondName.parse(slug)) }
