// The hint that's showing. Asking gives a nudge, then the reason, and then makes the move.
import ./game
import ./hints { Hint }
import ./lesson { Lesson }

var asked: Hint? = none
var has_asked_why = false

// A hint stays while the player works on it, as by tapping its pads. It goes when it's out of date,
// or to make way for the reason that a move was refused.
live is_current =
  @asked is not none and @asked == game.next_hint and game.refusal is none | some(:still_waiting(_))

pub live shown = if @is_current and @asked is some(hint) {
  Lesson.of(hint, game.pond, game.notes)
} else {
  none
}

pub live is_explained = @is_current and @has_asked_why

task drop_stale_hint {
  restart on @is_current

  if not @is_current { dismiss() }
}

pub fn ask() {
  if game.trial is not none { return game.refuse(:hint_is_off) }
  if not @is_current {
    @asked = game.next_hint
    @has_asked_why = false
  } else if not @has_asked_why {
    @has_asked_why = true
  } else if @asked.take() is some(hint) {
    game.follow(hint)
  }

  game.forget_refusal()
}

pub fn dismiss() { @asked = none }
