// The form in which the work on one pond is saved.
import json { Json }
import ./moves { is_lawful }
import ./notation { are_listed, code, read_notes, reads_as, rubbed_out_codes }
import ./notes { Notes }
import ./pond { Pond, is_answer }
import ./trials { Trial }
import ./work { Work, settled_notes_are_lawful }

// In a trial, `ducks` and `rubbed_out` are the earlier notes, so a page that knows nothing of
// trials doesn't keep its guesses.
pub data Sheet is Json {
  ducks: List<Text> = [],
  rubbed_out: List<Text> = [],
  was_solved: Bool = false,
  trial: TrialSheet? = none,
}

// The notes as they stand in a trial, including the supposed duck and the earlier work.
pub data TrialSheet is Json { supposed: Text, ducks: List<Text>, rubbed_out: List<Text> }

// The sheet has the work's settled notes, and it has its trial, or like the work it has none.
pub spec fn Sheet.has(self, pond: Pond, work: Work) -> Bool {
  if not are_listed(work.settled(), pond, @ducks, @rubbed_out) { return false }
  trial = work.trial else return @trial is none
  @trial is some(saved)
    and saved.supposed == code(trial.supposed)
    and are_listed(work.notes, pond, saved.ducks, saved.rubbed_out)
}

// The work that was read has the ducks, arrows and trial of the work that was saved.
pub spec fn is_same_work(read_back: Work, saved: Work, pond: Pond) -> Bool {
  reads_as(read_back.notes, saved.notes, pond)
    and reads_as(read_back.settled(), saved.settled(), pond)
    and read_back.trial?.supposed == saved.trial?.supposed
}

pub fn Sheet.write(edit self, pond: Pond, work: Work) {
  claim @has(pond, work)
  claim @was_solved == (old @was_solved or is_answer(pond, work.notes.ducks))

  proof notation.no_two_codes_are_alike()
  @ducks = work.settled().ducks.map(code)
  @rubbed_out = rubbed_out_codes(pond, work.settled())
  @trial = work.trial.map(trial => TrialSheet {
    supposed: code(trial.supposed),
    ducks: work.notes.ducks.map(code),
    rubbed_out: rubbed_out_codes(pond, work.notes),
  })

  if work.notes.is_solution(pond) { @was_solved = true }
}

// A trial that doesn't build on the earlier notes is dropped.
pub fn Sheet.work(self, pond: Pond) -> Work {
  claim is_lawful(result.notes, pond) and is_lawful(result.settled(), pond)
  claim every saved: Work {
    if @has(pond, saved) and is_lawful(saved.notes, pond) { is_same_work(result, saved, pond) }
  } by {
    settled_notes_are_lawful(saved, pond)
  }

  earlier = read_notes(pond, @ducks, @rubbed_out)
  tried = @trial else return Work(earlier)
  notes = read_notes(pond, tried.ducks, tried.rubbed_out)
  supposed = notes.ducks.first_where(duck => code(duck) == tried.supposed) else return Work(earlier)
  trial = Trial { earlier, supposed }
  prove every saved: Work {
    if @has(pond, saved) and is_lawful(saved.notes, pond) { trial.underlies(notes) }
  } by {
    settled_notes_are_lawful(saved, pond)
    a_trial_still_underlies(saved, trial, notes, pond)
  }

  Work.resume(trial, notes) else Work(earlier)
}

// A trial that was saved isn't mistaken for one that's been tampered with.
proof fn a_trial_still_underlies(saved: Work, trial: Trial, notes: Notes, pond: Pond) {
  claim if saved.trial?.supposed == trial.supposed
      and reads_as(trial.earlier, saved.settled(), pond)
      and reads_as(notes, saved.notes, pond) {
    trial.underlies(notes)
  }
}
