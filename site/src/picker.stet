// The list of levels. Each is a link, so it can be shared or opened in another tab.
import icons { Icon }
import ./generator { Weather }
import ./levels { Level, lessons }
import ./modal { Modal }
import ./progress
import ./screen

const per_row = 10

pub view Picker(on.close) {
  <Modal title="Puzzles" on.close={on.close()}>
    <a
      class="make"
      href="?make"
      aria-current={if screen.is_making { "page" }}
      on.click={on.close()}
    >
      <Icon name={icons.paintbrush}/>"Make your own"
    </a>
    <section>
      <h3><Icon name={icons.umbrella}/>"Lessons"<small>"Start here"</small></h3>
      <div class="levels">
        for number in 1..=lessons.size {
          <LevelLink level={:lesson(number)} number={number} on.pick={on.close()}/>
        }
      </div>
    </section>
    for weather in Weather.all {
      <section>
        <h3>
          <WeatherIcon weather={weather}/>
          {weather.title}
          <small>"{weather.side} × {weather.side}"</small>
        </h3>
        <div class="levels">
          for number in 1..=count_listed(weather) {
            <LevelLink level={:district(weather, number)} number={number} on.pick={on.close()}/>
          }
        </div>
      </section>
    }
    <p class="muted">"Solve the last of a weather's puzzles, and ten more appear."</p>
  </Modal>
}

fn count_listed(weather: Weather) -> Int {
  var count = per_row
  while progress.has_solved(:district(weather, count)) { count += per_row }
  count
}

view LevelLink(level: Level, number: Int, on.pick) {
  live is_solved = progress.has_solved(level)

  <a
    href="?play={level.slug()}"
    class.solved={@is_solved}
    aria-label={if @is_solved { "{level.title()}, solved" } else { level.title() }}
    aria-current={if screen.shown == :puzzle(level) { "page" }}
    on.click={on.pick()}
  >
    {number}
  </a>
}

view WeatherIcon(weather: Weather) {
  match weather {
    :drizzle => <Icon name={icons.cloud_drizzle}/>
    :shower => <Icon name={icons.cloud_rain}/>
    :downpour => <Icon name={icons.cloud_rain_wind}/>
    :cloudburst => <Icon name={icons.cloud_lightning}/>
  }
}
