// The rules, as a picture that's always there and as a dialog.
import browser
import icons { Icon }
import widgets/dialog
import widgets/shortcuts
import ./keyboard
import ./paint/example

pub view Help() {
  var is_open = false

  <aside class="example">
    <canvas
      width="740"
      height="440"
      role="img"
      aria-label="A duck faces north. One arm of its wake crosses two pads that show 1. Reeds stop the other before a pad that shows 0."
      on.mount={paint_example(element)}
    ></canvas>
    <button on.click={@is_open = true}>
      <Icon name={icons.book_open}/>"How to play"
    </button>
  </aside>
  if @is_open {
    <dialog.Dialog class="help" aria-label="How to play" on.close={@is_open = false}>
      <header>
        <h2>"How to play"</h2>
        <button class="ghost icon" aria-label="Close" on.click={@is_open = false}>
          <Icon name={icons.x}/>
        </button>
      </header>
      <Rules/>
      <Trials/>
      <h3>"Keys"</h3>
      <shortcuts.Sheet commands={keyboard.commands}/>
    </dialog.Dialog>
  }
}

view Rules() {
  <ul>
    <li>"Ducks hide on open water, one to a cell, facing north, east, south or west."</li>
    <li>
      "Each trails two "
      <b>"arms"</b>
      " of ripples, along the diagonals behind it. An arm passes under pads and other ducks, and stops at reeds or the bank."
    </li>
    <li>
      "A pad's number is exactly how many arms cross it. It flowers when they've all arrived, and turns red if it gets too many."
    </li>
    <li>
      "Place every duck so that every pad is right. There's only one way, and you never need to guess."
    </li>
  </ul>
  <h3>"Working it out"</h3>
  <ul>
    <li>
      "Each small arrow is a duck that might be there. Rub out those that can't be, with the pencil or a right click."
    </li>
    <li>
      <b>"Start by tapping the zeros."</b>
      " Tapping any full pad rubs out the arrows that would send it another arm."
    </li>
    <li>
      "Tap a waiting pad to light the arrows that reach it. If there's only one, that's a duck."
    </li>
  </ul>
}

view Trials() {
  <h3>"Trying a duck"</h3>
  <ul>
    <li>
      "Choose an arrow with "
      <b>"What if"</b>
      " to suppose a duck and begin a trial, and then play as usual. The supposed duck has a question mark, ducks that you add have a dashed ring, and arrows that you rub out leave a trace. Neither it nor the earlier ducks, which have a padlock, can be lifted or turned. Arrows rubbed out earlier stay out, and Hint is off."
    </li>
    <li>
      <b>"Keep"</b>
      " makes the trial's work ordinary notes, and "
      <b>"Take back"</b>
      " restores the notes that you had before. "
      <b>"Rule out"</b>
      " takes it back and rubs out the supposed duck's arrow, but only once that duck has led to a dead end. It trusts your earlier notes, so if they have a mistake, it can rub out a real duck's arrow."
    </li>
    <li>
      "Rule out also rubs out the duck's "
      <b>"twins"</b>
      ", the arrows whose wakes reach exactly the same pads, unless a twin would escape the dead end by sitting in a different cell."
    </li>
    <li>
      "A clue is a pad or the number of ducks, and an arrow fits if its wake crosses no full pad. It's a "
      <b>"dead end"</b>
      " if a pad has too many arms, or needs more than there are ducks left, or a clue has fewer fitting arrows than it needs."
    </li>
    <li>
      "A clue with just as many as it needs "
      <b>"forces"</b>
      " them. Only the forced ducks that you place count toward a dead end. Other ducks don't, and nor do arrows that you rub out in the trial."
    </li>
  </ul>
}

// The browser wipes a canvas when it resets its graphics.
fn paint_example(canvas: HTMLCanvasElement) {
  pen = canvas.get_context("2d") else return
  canvas.on_contextrestored(_ => example.draw(pen, F64(canvas.width)))
  example.draw(pen, F64(canvas.width))
}
