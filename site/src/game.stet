// The game that's being played, and every way to change it. The address says which pond is open,
// and the notes on it are read from the saved journal.
import router
import extra/undo
import ./generator { Level }
import ./hints { Hint }
import ./moves { Move, Refusal }
import ./notes { Notes }
import ./pond_names { PondName }
import ./saving
import ./work { Ending, Work }

// This tab's moves on a pond, and the work that they led to.
data Past { history: undo.History<Work>, led_to: Work }

var pasts = Map<PondName, Past>()

// Why the latest move did nothing.
pub var refusal: Refusal? = none

pub live name = PondName.parse(router.fragment()) else saving.latest()
pub live puzzle = generator.generate(@name.level, @name.number)
pub live pond = @puzzle.pond
live work = saving.work_on(@name, @pond)
pub live notes = @work.notes
pub live trial = @work.trial
pub live refutation = @work.refutation(@pond)
pub live failing_pad = @refutation?.dead_end.pad()

pub live is_solved = @notes.is_solution(@pond)
pub live next_hint = if @trial is none { hints.choose(@puzzle, @notes) } else { none }
pub live is_fresh = @notes.is_fresh(@pond)
pub live solved_count = saving.solved_count(@name.level)

// Undo must never erase what was done in another tab, so it's off once the notes have moved on.
live is_own_work = @pasts.get(@name)?.led_to == @work
pub live can_undo = @is_own_work and @pasts[@name].history.can_undo()
pub live can_redo = @is_own_work and @pasts[@name].history.can_redo()

task arrive {
  restart on router.fragment()

  saving.catch_up()
  opened = @name
  forget_refusal()
  saving.visit(opened)
  if router.fragment() != opened.slug() { router.replace("#{opened.slug()}") }
}

pub fn open(chosen: PondName?) {
  if chosen is some(other) and other != @name { router.step("#{other.slug()}") }
}

pub fn choose_level(level: Level) { open(saving.latest_at(level)) }

// Returns whether the move was allowed.
pub fn play(move: Move) -> Bool {
  saving.catch_up()
  if @is_solved { return false }
  var changed = copy @work
  changed.play(@pond, move) catch reason {
    refuse(reason)
    return false
  }

  step_to(changed)
  true
}

// A tab that missed a save mustn't end a trial that it has never shown.
pub fn end_trial(ending: Ending) {
  shown = copy @trial
  saving.catch_up()
  if @trial is none or @trial != shown { return }
  var changed = copy @work
  changed.end_trial(@pond, ending) catch reason { return refuse(reason) }
  step_to(changed)
}

// A hint is only safe for the notes that it was chosen for.
pub fn follow(hint: Hint) {
  saving.catch_up()
  if hint != @next_hint { return }
  var changed = copy @notes
  hint.follow(edit changed)
  step_to(Work(changed))
}

pub fn refuse(reason: Refusal) { @refusal = reason }
pub fn forget_refusal() { @refusal = none }

pub fn start_over() {
  saving.catch_up()
  step_to(Work(Notes(@pond)))
}

pub fn undo_move() {
  saving.catch_up()
  var earlier = copy @work
  if @is_own_work and @pasts[@name].history.undo(edit earlier) { save(earlier) }
}

pub fn redo_move() {
  saving.catch_up()
  var later = copy @work
  if @is_own_work and @pasts[@name].history.redo(edit later) { save(later) }
}

fn step_to(changed: Work) {
  if changed == @work { return forget_refusal() }
  if not @is_own_work {
    @pasts[@name] = Past { history: undo.History<Work>.new(), led_to: @work }
  }

  @pasts[@name].history.record(@work)
  save(changed)
}

fn save(changed: Work) {
  saving.write(@name, @pond, changed)
  forget_refusal()

  // The journal gives notes back in an order of its own, so these may not equal `changed`.
  @pasts[@name].led_to = @work
}
