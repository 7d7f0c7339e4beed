// The hint for one person: the best and worst soaking that the marks still allow.
import ./clues { Reading }
import ./game
import ./hint_card { HintCard }
import ./names { cell_name, person_name }

pub view RangeCard(cell: Int) {
  live reading = game.outlook.read_person(cell)

  <HintCard title="{person_name(game.district, cell)} at {cell_name(game.district, cell)}">
    <dl>
      <div class="best">
        <dt>"At best"</dt>
        <dd class="figure">{@reading.low}</dd>
        <dd>"if all undecided cells are covered"</dd>
      </div>
      <div class="worst">
        <dt>"At worst"</dt>
        <dd class="figure">{@reading.high}</dd>
        <dd>"if all undecided cells are open"</dd>
      </div>
    </dl>
    <Gauge reading={@reading}/>
    <p class="conclusion" role="status">{conclusion(@reading)}</p>
  </HintCard>
}

// A phone has room to write every number up to this one.
const last_that_fits = 14

// A row of numbers, with the range lit and the person's own number ringed.
view Gauge(reading: Reading) {
  last = max(reading.high, reading.wanted) + 1

  <ol class="gauge" data-verdict={reading.verdict().name} aria-hidden="true">
    for number in 0..=last {
      <li
        class.within={reading.low <= number <= reading.high}
        class.wanted={number == reading.wanted}
      >
        if last <= last_that_fits or [reading.low, reading.high, reading.wanted].has(number) {
          <span>{number}</span>
        }
      </li>
    }
  </ol>
}

fn conclusion(reading: Reading) -> Text {
  Reading { wanted, low, high } = reading
  if wanted < low {
    return "Too wet. No route can be as dry as {wanted} any more."
  }

  if wanted > high {
    return "Too dry. Your awnings make a route that beats {wanted}."
  }

  if low == high { return "Exactly {wanted}, as it should be." }
  if wanted == low {
    return "{wanted} is only just in reach, so the best case mustn't get any wetter."
  }

  if wanted == high {
    return "{wanted} is already the worst case, so that mustn't get any drier."
  }

  "{wanted} is within the range, with room on both sides."
}
