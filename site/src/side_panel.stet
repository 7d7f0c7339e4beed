// The column that's beside any map, or below it in a narrow window.
import page

pub view SidePanel(children: view()) {
  // A small window is scrolled down to read the panel. There the panel never shrinks, since that
  // would slide the map under the player's finger.
  var tallest = 0.0

  task keep_height {
    run while Window.matches_media("(max-width: 52rem), (max-height: 48rem)")

    await page.watch_rect(".panel", box => @tallest = max(@tallest, box?.height else 0.0))
  }

  <section class="panel" style.min-height="{@tallest}px">children()</section>
}
