import icons { Icon }
import ./draft { Draft }
import ./game
import ./maker

pub view SolvedCard() {
  <section class="card stack solved">
    <h3>"Everyone makes the train!"</h3>
    <div class="tally">{tally()}</div>
    <div class="row">
      if game.level.next() is some(next) {
        <a class="button primary" href="?play={next.slug()}">
          "Next puzzle"<Icon name={icons.arrow_right}/>
        </a>
      }
      <button on.click={game.play_dash()}><Icon name={icons.footprints}/>"Run again"</button>
      if Draft.of(game.district, game.current.puzzle.answer) is some(draft) {
        <button on.click={maker.remix(draft)}><Icon name={icons.paintbrush}/>"Remix"</button>
      }
    </div>
  </section>
}

fn tally() -> Text {
  people = game.runners.size.with_noun("person", "people")
  steps = game.runners.sum(runner => runner.route.size).with_noun("step", "steps")
  drops = game.runners.sum(runner => runner.soaking())
  "{people} took {steps}, {drops} of them in the rain."
}
