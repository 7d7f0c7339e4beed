import icons { Icon }
import ./game

pub view HintCard(title: Str, children: view()) {
  <section class="card stack hint" aria-label="Hint">
    <div class="row">
      <h3>{title}</h3>
      <button class="ghost icon small end" aria-label="Close hint" on.click={game.close_hint()}>
        <Icon name={icons.x}/>
      </button>
    </div>
    children()
  </section>
}
