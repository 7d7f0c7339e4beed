// How far the dash has got, in seconds. When it isn't playing, it's long over.
const long_after = 3600.0

pub var time = long_after

pub action play(duration: F64) {
  restart if running

  @time = 0.0
  var last_frame = await Window.next_frame()
  while @time < duration {
    now = await Window.next_frame()

    // A hidden tab gets no frames, and the dash waits for it.
    @time += min(now - last_frame, 100.0) / 1000.0
    last_frame = now
  }

  @time = long_after
}

pub fn skip_to_end() {
  play.stop()
  @time = long_after
}
