// The pictures that fill the map's cells. Each is drawn in a square of 100, centered on 0, 0.

pub view Cobbles() {
  <Ground class="cobbles"/>
  <path class="stones" d="M-30-27h16m14 0h10M-14-9h16m14 0h14M-30 9h10m14 0h16M-12 27h10m14 0h16"/>
}

pub view Puddle() {
  <Ground class="puddle"/>
  <g class="ripples">
    <ellipse cx="-17" cy="-14" rx="17" ry="7"/>
    <ellipse cx="18" cy="22" rx="13" ry="5"/>
    <path d="M-13-36l-4 20M22 2l-4 19"/>
  </g>
}

pub view Awning() {
  <Ground class="shelter"/>
  <path class="poles" d="M-37 0v38M37 0v38"/>
  <g class="canopy">
    <path class="shade" d="M-45 14h90v16h-90z"/>
    <path
      class="cloth"
      d="M-36-40h72l9 48a9 11 0 0 1-18 0a9 11 0 0 1-18 0a9 11 0 0 1-18 0a9 11 0 0 1-18 0a9 11 0 0 1-18 0z"
    />
    <path
      class="stripes"
      d="M-21.6-40h14.4L-9 8a9 11 0 0 1-18 0zM7.2-40h14.4L27 8a9 11 0 0 1-18 0z"
    />
    <path class="poles" d="M-38-40h76"/>
  </g>
}

const rooflines: List<Text> = [
  "M-44-8L0-45L44-8z",
  "M-44-8l12-30h64l12 30z",
  "M-42-8v-12h13v-12h14v-12h30v12h14v12h13v12z",
]

// `variety` keeps neighbors from looking alike.
pub view Building(variety: Int) {
  <g class="building paint-{variety % 4}">
    <rect class="wall" x="-38" y="-10" width="76" height="56" rx="2"/>
    <rect class="roof" x="20" y="-45" width="9" height="26"/>
    <path class="roof" d={rooflines[variety % rooflines.size]}/>
    <path class="door" d="M-8 46v-18a8 8 0 0 1 16 0v18z"/>
    <rect class="window" class.lit={variety % 5 < 3} x="-29" y="2" width="13" height="16" rx="2"/>
    <rect class="window" class.lit={variety % 7 < 3} x="16" y="2" width="13" height="16" rx="2"/>
  </g>
}

pub view Station() {
  <g class="station">
    <path class="hall" d="M-46 50v-56a46 42 0 0 1 92 0v56z"/>
    <circle class="clock" cy="-26" r="13"/>
    <path class="hands" d="M0-35v9l5 5"/>
    <text y="3">"STATION"</text>
    <path
      class="doors"
      d="M-13 50v-20a13 13 0 0 1 26 0v20zM-36 50v-18a7 7 0 0 1 14 0v18zM22 50v-18a7 7 0 0 1 14 0v18z"
    />
  </g>
}

pub view Ground(...rect) {<rect x="-48" y="-48" width="96" height="96" rx="9" .../>}
