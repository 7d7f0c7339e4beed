import site
import widgets/shortcuts
import widgets/tooltips
import ./board { Board }
import ./commands
import ./panel { Panel }

const config = site.Config { base: "./" }

view Page() {
  var keys = shortcuts.Listener()

  <div
    class="page dark"
    on.keydown={if @keys.press(event, commands.all) is some(id) { commands.run(id) }}
  >
    <header>
      <h1><img src="icon.svg" alt=""/>"The Driest Way Home"</h1>
    </header>
    <main>
      <Board/>
      <Panel/>
    </main>
    <tooltips.Tooltips/>
  </div>
}
