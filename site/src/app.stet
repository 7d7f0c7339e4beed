import site
import widgets/tooltips
import ./board { Board }

const config = site.Config { base: "./" }

view Page() {
  <div class="page dark">
    <header>
      <h1><img src="icon.svg" alt=""/>"The Driest Way Home"</h1>
    </header>
    <main>
      <Board/>
    </main>
    <tooltips.Tooltips/>
  </div>
}
