import ./clues { Verdict }

// The badge that backs up a clue's color: a tick if it's met, and an exclamation mark if broken.
pub view Stamp(verdict: Verdict, x: Int, y: Int) {
  if verdict == :possible { return }

  <g class="stamp" class.broken={verdict == :broken} transform="translate({x} {y})">
    <circle r="11"/>
    <path d={if verdict == :met { "M-5 0l4 4l6-8" } else { "M0-6v6m0 5v.5" }}/>
  </g>
}
