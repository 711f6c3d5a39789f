// The journal in the browser's storage, and the two warnings about it.
import storage
import ./game
import ./generator { Level }
import ./journal { Journal }
import ./pond { Pond }
import ./pond_names { PondName }
import ./work { Work }

live slot = storage.slot(
  "journal",
  Journal(),
  from_text: Journal.read,
  shows_notice: false,
  on.outside_change: game.forget_refusal(),
)

pub fn latest() -> PondName { @slot.value.latest() }
pub fn latest_at(level: Level) -> PondName { @slot.value.latest_at(level) }
pub fn work_on(name: PondName, pond: Pond) -> Work { @slot.value.work_on(name, pond) }
pub fn solved_count(level: Level) -> Int { @slot.value.solved_count(level) }

// The slot keeps the changes that it couldn't save, and its next save includes them.
pub live has_failed = @slot.has_failed

// The page warns of lost work from when it finds damage until the next move or change of pond. It
// finds damage in three ways: on opening, on hearing another tab's save, and on catching up. The
// next save replaces the damage, so each of them has to remember it. The tasks work in any order.
live is_damaged = @slot.is_unreadable or @slot.value.has_lost_sheet
var was_damaged_on_opening = @is_damaged
var was_damage_just_found = false
var warned_on: PondName? = none

pub live has_lost_work = @warned_on is not none

task warn_on_opening {
  if @was_damaged_on_opening { @warned_on = game.name }
}

task warn_on_hearing_of_damage {
  restart on @is_damaged

  if @is_damaged { @warned_on = game.name }
}

task end_warning_on_another_pond {
  restart on game.name

  if @warned_on != game.name { @warned_on = none }
}

// A tab that was frozen hasn't heard what the others saved meanwhile.
pub fn catch_up() {
  was_damaged = @is_damaged
  @slot.read_again()
  @was_damage_just_found = @is_damaged and not was_damaged
  if @was_damage_just_found { @warned_on = game.name }
}

// A move that found damage as it caught up doesn't end its own warning.
pub fn write(name: PondName, pond: Pond, work: Work) {
  @slot.change(it => it.write(name, pond, work))
  if not @was_damage_just_found { @warned_on = none }
}

pub fn visit(name: PondName) { @slot.change(it => it.visit(name)) }
