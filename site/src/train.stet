// The train that waits below the map, with a window for each person.
import ./dash { Runner }
import ./person { Head }

pub const train_height = 92
const nose_length = 64

// The windows fill from the front, as the passengers arrive.
pub view Train(track_length: Int, seats: Int, passengers: [Runner]) {
  pitch = min(76, (track_length - nose_length - 12) / seats)
  length = seats * pitch + 12

  // A homemade district can have a large crowd on a short track.
  squeeze = min(1.0, F64(pitch) / 32.0)

  <g aria-hidden="true">
    <path class="sleepers" d="M0 89h{track_length}"/>
    <path class="rail" d="M0 85h{track_length}"/>
    <g transform="translate({(track_length - length - nose_length) / 2} 0)">
      <g class="train">
        for x in [22, 44, length + 4, length + 26] { <circle class="wheel" cx={x} cy="76" r="7"/> }
        <path class="body" d="M0 76V22q0-10 10-10H{length}q50 0 {nose_length} 50q2 14-12 14z"/>
        <path class="window" d="M{length + 4} 19q30 3 44 29h-44z"/>
        <circle class="window" cx={length + 54} cy="63" r="4"/>
        for seat in 0..seats {
          <g class="seat" transform="translate({length - 4 - seat * pitch - pitch / 2} 37)">
            <rect class="window" x={3 - pitch / 2} y="-19" width={pitch - 6} height="32" rx="6"/>
            if passengers.get(seat) is some(passenger) {
              <g class="passenger">
                <g transform="scale({0.85 * squeeze})"><Head variety={passenger.start}/></g>
                <text transform="translate(0 26) scale({squeeze})">{passenger.soaking()}</text>
              </g>
            }
          </g>
        }
      </g>
    </g>
  </g>
}
