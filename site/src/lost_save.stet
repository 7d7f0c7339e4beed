// Tells a visit of a save that couldn't be read, and that no open tab was there to mend.
import json { Json }
import ./progress
import ./save_keeper { save_keeper }
import ./saved_draft
import ./screen

pub view LostSaves(is_screen_ready: Bool) {
  if progress.keeper.was_lost {
    <Notice keeper={progress.keeper} is_screen_ready={is_screen_ready}>
      "Your saved progress couldn't be read, so every puzzle starts afresh."
    </Notice>
  }
  if saved_draft.keeper.was_lost and screen.is_making {
    <Notice keeper={saved_draft.keeper} is_screen_ready={is_screen_ready}>
      "The draft that you had saved couldn't be read."
    </Notice>
  }
}

view Notice<T: Json + Copy + Owned + Equal>(
  keeper: save_keeper<T>,
  is_screen_ready: Bool,
  children: view(),
) {
  // The notice lasts until the screen that it first showed on is left.
  task end_with_screen {
    restart on screen.shown

    on_exit(() => keeper.forget_loss())
    await until false
  }

  // Until the screen is ready, the visit hasn't started afresh, and a reload is told again.
  task replace_save {
    run while is_screen_ready

    keeper.replace_if_lost()
  }

  // A screen reader may pass over an alert that comes with the page, so it's soon drawn again.
  var has_settled = false

  task settle {
    await sleep(1s)
    @has_settled = true
  }

  <p class="alert warning" role="alert" key={@has_settled}>children()</p>
}
