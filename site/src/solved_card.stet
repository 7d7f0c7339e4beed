import icons { Icon }
import router
import ./draft { Draft }
import ./game
import ./maker
import ./modal { Modal }
import ./screen

pub view SolvedCard() {
  <section class="card stack solved">
    <h3>"Everyone makes the train!"</h3>
    <div class="tally">{tally()}</div>
    <div class="row">
      if screen.level.next() is some(next) {
        <a class="button primary" href="?play={next.slug()}">
          "Next puzzle"<Icon name={icons.arrow_right}/>
        </a>
      }
      <button on.click={game.play_dash()}><Icon name={icons.footprints}/>"Run again"</button>
      if Draft.of(game.district, game.current.puzzle.answer) is some(draft) {
        <Remix key={screen.level.slug()} solved={draft}/>
      }
    </div>
  </section>
}

view Remix(solved: Draft) {
  var is_asking = false

  fn ask_or_remix() {
    maker.catch_up()
    if maker.has_drawing_to_lose(solved) { @is_asking = true } else { remix() }
  }

  // Undo has to bring back whatever was drawn while the question was open.
  fn agree() {
    @is_asking = false
    maker.catch_up()
    remix()
  }

  fn remix() {
    maker.swap_in(solved)
    router.push("?make")
  }

  <button on.click={ask_or_remix()}><Icon name={icons.paintbrush}/>"Remix"</button>
  if @is_asking {
    <Modal title="Replace your draft?" on.close={@is_asking = false}>
      <p>"There's only one draft. Undo can bring yours back, but not after a reload."</p>
      <div class="row">
        <button autofocus on.click={@is_asking = false}>"Keep it"</button>
        <button class="primary" on.click={agree()}>"Replace it"</button>
      </div>
    </Modal>
  }
}

fn tally() -> Text {
  people = game.runners.size.with_noun("person", "people")
  steps = game.runners.sum(runner => runner.route.size).with_noun("step", "steps")
  drops = game.runners.sum(runner => runner.soaking())
  "{people} took {steps}, {drops} of them in the rain."
}
