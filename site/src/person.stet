import ./clues { Verdict }
import ./stamp { Stamp }

// Someone in a drop-shaped raincoat, with a number on it. In a draft, they may have none.
pub view Person(number: Int?, variety: Int, verdict: Verdict = :possible) {
  <g class="person" data-verdict={verdict.name}>
    <path class="legs" d="M-9 32v11h-5M9 32v11h5"/>
    <path class="coat" d="M0-26C12-14 28-2 28 14C28 29 15 36 0 36S-28 29-28 14C-28-2-12-14 0-26z"/>
    <g transform="translate(0 -25)"><Head variety={variety}/></g>
    if number is some(shown) { <Numeral number={shown} y="13"/> } else { <text y="13">"?"</text> }
    <Stamp verdict={verdict} x={32} y={-31}/>
  </g>
}

// A person's number. Two digits are squeezed, to leave room for a route's drop beside them.
pub view Numeral(number: Int, ...text) {
  width: Int? = if number >= 10 { 33 } else { none }

  <text textLength={width} lengthAdjust="spacingAndGlyphs" ...>{number}</text>
}

const hats: List<Text> = [
  "M-18-3l6-4q1-12 12-12t12 12l6 4z",
  "M-13-4q0-15 13-15t13 11h8v4z",
  "M-14-3q0-12 10-14a4.5 4.5 0 1 1 8 0q10 2 10 14z",
  "M-18-3v-4h7v-13h22v13h7v4z",
  "M-12-4q-9-2-4-8q14-11 28-3q6 5 0 11z",
]

pub view Head(variety: Int) {
  <circle class="skin-{variety % 3}" r="13"/>
  <path class="eyes" d="M-5 2v1M5 2v1"/>
  <path class="hat" d={hats[variety % hats.size]} fill="hsl({hue(variety)} 85% 74%)"/>
}

// Each person's own color. The hues are far apart for near numbers, and none of them is red.
pub fn hue(variety: Int) -> Int { 40 + variety * 67 % 280 }
