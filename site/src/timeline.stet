// Plays the rush, over a chart of how long people wait by when they come.
import icons { Icon }
import ./desk
import ./forecast { Outlook }
import ./playback { Speed }
import ./wording { clock, duration }

pub view Timeline() {
  waiting = playback.rush.arrived.sum() - playback.rush.boarded
  on_slope = playback.rush.queues.on_slope.sum(line => line.size)

  <section class="timeline" aria-label="The rush">
    <button
      class="primary icon"
      aria-label={if playback.is_playing { "Pause" } else { "Play the rush" }}
      on.click={playback.play_or_pause()}
    >
      if playback.is_playing { <Icon name={icons.pause}/> } else { <Icon name={icons.play}/> }
    </button>
    <p class="moment">
      <strong>"{clock(playback.now * 1000)} in"</strong>
      <span>"{waiting.with_commas()} waiting, {on_slope.with_commas()} on the slope"</span>
    </p>
    <div class="track">
      <WaitChart/>
      <input
        type="range"
        aria-label="Time into the rush"
        aria-valuetext={duration(playback.now * 1000)}
        min="0"
        max={playback.ends}
        value={playback.now}
        on.input={playback.go_to(value)}
      />
    </div>
    <select aria-label="Speed" value={playback.speed} on.change={playback.set_speed(value)}>
      for speed in Speed.all { <option value={speed.name}>{speed.title}</option> }
    </select>
  </section>
}

// It's drawn in seconds both ways. The shaded part is after people have stopped coming.
view WaitChart() {
  top = max((desk.forecast.longest_wait() else 0) + 500, 60_000) / 1000

  <small>"Wait by time of arrival, 0 to {duration(top * 1000)}"</small>
  <svg
    class="chart"
    viewBox="0 {-top} {playback.ends} {top}"
    preserveAspectRatio="none"
    aria-hidden="true"
  >
    <rect x={playback.rush_ends} y={-top} width={playback.ends - playback.rush_ends} height={top}/>
    for reading in desk.readings key reading.entrance.sign {
      <polyline class="sign-{reading.entrance.sign.name}" points={chart_points(reading.outlook)}/>
    }
  </svg>
}

fn chart_points(outlook: Outlook) -> Text {
  var points = List<Text>()
  for minute, wait in outlook.waits {
    points.push("{(minute + 1) * 60},{-(wait else continue) / 1000}")
  }

  points.join(" ")
}
