// Wakes on the Pond: find the hidden ducks from the ripples that reach the lily pads.
import widgets/tabs
import widgets/tooltips
import ./board { Board }
import ./game
import ./generator { Level }
import ./help { Help }
import ./keyboard
import ./panel { Panel }
import ./saving

// No control saves a pond's notes without first reading what other tabs have saved.
claim before saving.write(_, _, _) { saving.catch_up called }

view Page() {
  // A pond with a shorter panel mustn't shorten a scrolled page, which would slide down the screen.
  <main
    class="light"
    style.min-height="calc(100dvh + {panel.scroll_at_paging}px)"
    on.keydown={keyboard.press(event)}
  >
    <header>
      <h1>"Wakes " <em>"on the"</em> " Pond"</h1>
      <p>"Find the hidden ducks by the ripples they leave."</p>
      <tabs.Tabs
        id="levels"
        aria-label="Level"
        items={Level.all}
        selected={game.name.level}
        on.select={game.choose_level(value)}
      >
        view label(level) { {level.title} }
      </tabs.Tabs>
    </header>
    <tabs.Panel id="levels" class="stage"><Board/></tabs.Panel>
    <Panel/>
    <Help/>
    <tooltips.Tooltips/>
  </main>
}
