// The counts, messages and buttons beside the pond.
import browser
import icons { Icon }
import ./game
import ./hinting
import ./message { Message, Situation }
import ./pointer
import ./pond_names { PondName }
import ./saving

// How far down the page was scrolled when the pager was last pressed, in pixels.
pub var scroll_at_paging = 0.0

pub view Panel() {
  <div class="panel">
    // All that can change height goes below the pager, so that its buttons never move.
    <Pager/>
    if saving.has_failed {
      <p class="failed-save" role="alert">"Your changes couldn't be saved on this device."</p>
    }

    <Tally/>
    if not game.is_solved { <Tools/> }
    if game.trial is not none { <Endings/> }
    <MessageBox/>
    // A trial's buttons take the tip's room, so that Undo stays about where it was.
    if game.is_solved { <NextPond/> } else if game.trial is none { <Tip/> }
    <History/>
  </div>
}

view Pager() {
  fn turn_to(name: PondName?) {
    @scroll_at_paging = window.scroll_y
    game.open(name)
  }

  <div class="pager">
    <button
      class="ghost icon"
      aria-label="Previous pond"
      data-tip="Previous pond"
      disabled={game.name.previous() is none}
      on.click={turn_to(game.name.previous())}
    >
      <Icon name={icons.chevron_left}/>
    </button>
    <hgroup>
      <h2>"{game.name.level.title} {game.name.number}"</h2>
      <p>"{game.solved_count} solved"</p>
    </hgroup>
    <button
      class="ghost icon"
      aria-label="Next pond"
      data-tip="Next pond"
      disabled={game.name.next() is none}
      on.click={turn_to(game.name.next())}
    >
      <Icon name={icons.chevron_right}/>
    </button>
  </div>
}

view NextPond() {
  next = game.name.next() else return

  <button class="primary onward" on.click={game.open(next)}>
    "On to {next.level.title} {next.number}"<Icon name={icons.arrow_right}/>
  </button>
}

view Tally() {
  live placed = game.notes.ducks.size
  live is_failing = game.refutation is not none and game.failing_pad is none

  <div class="tally" class.failing={@is_failing}>
    <p>
      if @is_failing { <Icon name={icons.circle_x}/> }
      "{@placed} of {game.pond.duck_count} ducks"
    </p>
    <div aria-hidden="true">
      for duck in 0..game.pond.duck_count {
        <span class.placed={duck < @placed}><DuckIcon/></span>
      }
    </div>
  </div>
}

view MessageBox() {
  live shown = Message.of(Situation {
    pond: game.pond,
    notes: game.notes,
    trial: game.trial,
    refutation: game.refutation,
    is_solved: game.is_solved,
    lesson: hinting.shown,
    is_explained: hinting.is_explained,
    refusal: game.refusal,
    has_lost_work: saving.has_lost_work,
    has_failed_to_save: saving.has_failed,
  })

  <div
    class="message"
    class.hinting={hinting.shown is not none}
    class.trying={game.trial is not none}
    class.crowded={@shown.is_crowded}
    class.won={game.is_solved}
    role="status"
  >
    if @shown.warning is some(warning) { <p class="lost-work">{warning}</p> }
    if @shown.trial_title is some(title) { <p class="trial-title">{title}</p> }
    if @shown.heading is some(heading) { <h2>{heading}</h2> }
    <p>
      {@shown.text}
      if @shown.aside_in_motion is some(aside) { <span class="needs-motion">" {aside}"</span> }
    </p>
  </div>
}

view Tools() {
  <div class="tools">
    <div class="switch" role="group" aria-label="Tool">
      <button aria-pressed={pointer.tool == :duck} on.click={pointer.choose_tool(:duck)}>
        <DuckIcon/>"Duck"
      </button>
      <button aria-pressed={pointer.tool == :pencil} on.click={pointer.choose_tool(:pencil)}>
        <Icon name={icons.pencil}/>"Pencil"
      </button>
      <button aria-pressed={pointer.tool == :what_if} on.click={pointer.choose_tool(:what_if)}>
        <Icon name={icons.circle_question_mark}/>"What if"
      </button>
    </div>
    <HintButton/>
  </div>
}

// Rule out can always be pressed, so that it can say why it's refused.
view Endings() {
  <div class="endings" role="group" aria-label="End the trial">
    <button on.click={game.end_trial(:keep)}>"Keep"</button>
    <button on.click={game.end_trial(:take_back)}>"Take back"</button>
    <button class.primary={game.refutation is not none} on.click={game.end_trial(:rule_out)}>
      "Rule out"
    </button>
  </div>
}

view Tip() {
  <p class="tip">
    match pointer.tool {
      :duck => "Tap an arrow to place a duck facing that way. Drag a duck to turn it, or tap to lift it."
      :pencil => "Tap an arrow to rub it out or put it back. Tap a full pad to rub out all that reach it."
      :what_if => "Tap an arrow to suppose a duck there. That begins a trial, which you can take back whole."
    }
  </p>
}

view HintButton() {
  <button class="hint" aria-disabled={game.trial is not none} on.click={hinting.ask()}>
    <Icon name={icons.lightbulb}/>
    match hinting.shown {
      none => "Hint"
      some(lesson) if hinting.is_explained => "{lesson.remedy}"
      some(_) => "Why?"
    }
  </button>
}

view History() {
  <div class="history">
    <button class="ghost" disabled={not game.can_undo} on.click={game.undo_move()}>
      <Icon name={icons.undo_2}/>"Undo"
    </button>
    <button class="ghost" disabled={not game.can_redo} on.click={game.redo_move()}>
      <Icon name={icons.redo_2}/>"Redo"
    </button>
    <button class="ghost" disabled={game.is_fresh} on.click={game.start_over()}>
      <Icon name={icons.rotate_ccw}/>"Start over"
    </button>
  </div>
}

view DuckIcon() {
  <svg class="duck-icon" viewBox="0 0 24 24" aria-hidden="true">
    <path d="M2 11c3 2.5 7 2.5 10 1a4.6 4.6 0 1 1 7.5-5l3 1.2-3 1.6q-.5 1.4-1.5 2.2c4 3 2.5 9-5 9H10c-5 0-8-4-8-10z"/>
    <circle cx="16" cy="7.5" r="0.4"/>
  </svg>
}
