// What's round any map: its curb, its streets' initials and the train.
import ./dash { Runner }
import ./geometry { cell_size, far_margin, margin }
import ./map { Initials }
import ./train { Train, train_height }

// `children` is drawn in the SVG, and `controls` is HTML that lies over the cells.
pub view Frame(
  side: Int,
  seats: Int,
  passengers: [Runner],
  controls: view(),
  children: view(),
  ...svg,
) {
  span = side * cell_size
  width = margin + span + far_margin

  <div class="board">
    <svg viewBox="{-margin} {-margin} {width} {width + train_height}" ...>
      <rect class="curb" x="-4" y="-4" width={span + 8} height={span + 8} rx="14"/>
      <Initials side={side}/>
      <g transform="translate(0 {span + far_margin})">
        <Train track_length={span} seats={seats} passengers={passengers}/>
      </g>
      children()
    </svg>
    <div
      class="over-cells"
      style.width="{percent(span, width)}%"
      style.margin="{percent(margin, width)}%"
    >
      controls()
    </div>
  </div>
}

fn percent(part: Int, whole: Int) -> F64 { 100.0 * F64(part) / F64(whole) }
