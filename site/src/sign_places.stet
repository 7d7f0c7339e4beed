// The places round a draft's edge where signs can go, and the buttons that lie over them.
import widgets/list_keys
import ./geometry { move_to_sign }
import ./maker
import ./map { Signboard }
import ./names { street_name }

pub view SignPlaces() {
  for place, has_sign in maker.draft.signs key place {
    sign = maker.draft.sign_at(place)
    <g class.sign={has_sign} data-place={place} transform={move_to_sign(sign.street)}>
      if has_sign {
        <Signboard count={sign.awnings}/>
      } else {
        <rect class="vacant" x="-19" y="-20" width="38" height="40" rx="7"/>
        <path class="plus" d="M-8 0h16M0-8v16"/>
      }
    </g>
  }
}

// The buttons down the left side are a column, and are for the rows' signs.
pub view SignButtons(axis: list_keys.Axis) {
  // Tab stops only at this button, and the arrows move it.
  var cursor: Size = 0

  live side = maker.draft.side
  live first_place = if axis == :column { 0 } else { @side }

  fn press_key(pressed: KeyEvent) {
    if pressed.ctrl or pressed.meta or pressed.alt { return }
    move = list_keys.move_for(pressed.key, axis) else return
    next = list_keys.item_after(move, @cursor, @side, :stop, _ => true) else return
    Window.focus("sign-{@first_place + next}")
    pressed.prevent_default()
  }

  <div
    class="places"
    role="toolbar"
    aria-label={if axis == :column { "Rows' signs" } else { "Columns' signs" }}
    aria-orientation={if axis == :column { "vertical" } else { "horizontal" }}
    style.--side={@side}
    on.keydown={press_key(event)}
  >
    for index in 0..@side {
      place = @first_place + index
      <button
        id="sign-{place}"
        class="plain"
        aria-label={describe(place)}
        aria-pressed={maker.draft.signs[place]}
        tabindex={if index == @cursor { 0 } else { -1 }}
        on.click={maker.toggle_sign(place)}
        on.focus={@cursor = index}
      ></button>
    }
  </div>
}

fn describe(place: Int) -> Text {
  sign = maker.draft.sign_at(place)
  count = if maker.draft.signs[place] { "sign of {sign.awnings}" } else { "no sign" }
  "{street_name(sign.street)}: {count}"
}
