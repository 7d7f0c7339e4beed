import icons { Icon }
import site
import widgets/shortcuts
import widgets/tooltips
import ./board { Board }
import ./commands
import ./double_press { GuardedPage }
import ./draft_board { DraftBoard }
import ./draft_panel { DraftPanel }
import ./game
import ./help { Help }
import ./lost_save { LostSaves }
import ./panel { Panel }
import ./picker { Picker }
import ./rain { Rain }
import ./screen

// The generator and the solver are several times faster as Wasm than as JavaScript.
const config = site.Config { base: "./", wasm: ["site/src/generator", "site/src/solver"] }

view Page() {
  var keys = shortcuts.Listener()
  live title = if screen.is_making { "Make your own" } else { screen.level.title() }
  live is_screen_ready = screen.is_making or game.is_ready

  fn press(pressed: KeyEvent) {
    offered = if screen.is_making { commands.while_making } else { commands.all }
    if @is_screen_ready and @keys.press(pressed, offered) is some(id) {
      commands.run(id, pressed.repeat)
    }
  }

  <GuardedPage class="page dark" on.keydown={press(event)}>
    <title>"{@title} · The Driest Way Home"</title>
    <Rain/>
    <Header/>
    if screen.is_link_unknown {
      <p class="alert warning" role="alert">
        "That link doesn't name a puzzle, so here's another."
      </p>
    }
    <LostSaves is_screen_ready={@is_screen_ready}/>
    <main>
      if screen.is_making {
        <DraftBoard/>
        <DraftPanel/>
      } else if game.is_ready {
        <Board key={screen.level.slug()}/>
        <Panel/>
      } else {
        <p class="waiting" role="status">
          <span class="spinner"></span>"The clouds are gathering…"
        </p>
      }
    </main>
    <tooltips.Tooltips popup_class="click-through"/>
  </GuardedPage>
}

view Header() {
  var is_picking = false
  var is_reading_help = false

  <header>
    <h1><img src="icon.svg" alt=""/>"The Driest Way Home"</h1>
    <button class="ghost" aria-label="Puzzles" on.click={@is_picking = true}>
      <Icon name={icons.layout_grid}/><span class="wide-only">"Puzzles"</span>
    </button>
    <button class="ghost" aria-label="How to play" on.click={@is_reading_help = true}>
      <Icon name={icons.book_open}/><span class="wide-only">"How to play"</span>
    </button>
  </header>
  if @is_reading_help { <Help on.close={@is_reading_help = false}/> }
  if @is_picking { <Picker on.close={@is_picking = false}/> }
}
