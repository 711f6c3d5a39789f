// The counts, messages and buttons beside the pond.
import ./game
import ./wording

pub view Panel() {
  <div class="panel">
    <Tally/>
    <Message/>
  </div>
}

view Tally() {
  live placed = game.notes.ducks.size

  <div class="tally">
    <p>"{@placed} of {game.pond.duck_count} ducks"</p>
    <div aria-hidden="true">
      for duck in 0..game.pond.duck_count {
        <span class.placed={duck < @placed}><DuckIcon/></span>
      }
    </div>
  </div>
}

view Message() {
  <div class="message" role="status">
    if game.is_solved {
      <h2>"You found the flock!"</h2>
    } else if game.refusal is some(reason) {
      <p>{wording.refusal(reason)}</p>
    } else {
      <p>{wording.progress(game.pond, game.notes)}</p>
    }
  </div>
}

view DuckIcon() {
  <svg class="duck-icon" viewBox="0 0 24 24" aria-hidden="true">
    <path d="M2 11c3 2.5 7 2.5 10 1a4.6 4.6 0 1 1 7.5-5l3 1.2-3 1.6q-.5 1.4-1.5 2.2c4 3 2.5 9-5 9H10c-5 0-8-4-8-10z"/>
    <circle cx="16" cy="7.5" r="0.4"/>
  </svg>
}
