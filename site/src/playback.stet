// The moment of the rush that the plan shows. Times are in seconds.
import ./crowd
import ./desk
import ./rush { Rush }

pub table Speed | factor: F64 | title: Str {
  real          | 1.0         | "1×"
  brisk         | 10.0        | "10×"
  fast          | 60.0        | "60×"
}

const lapse = 15

pub var is_playing = false
pub var speed = Speed.fast

// Until someone chooses a moment, it's the end of the rush, when the lines are longest.
var chosen: F64? = none

pub live rush_ends = desk.plan.rush_minutes * 60

// A line that would take hours to clear is only followed for as long again as the rush.
pub live ends = desk.forecast.clears_at.ceil_div(1000).clamp(@rush_ends, 2 * @rush_ends)

// At top speed, people who glided would cut through the fences, so it's shown as a time-lapse.
pub live is_time_lapse = @is_playing and @speed is :fast
live second = (@chosen else F64(@rush_ends)).floor().to_int_clamped()
pub live now = min(if @is_time_lapse { @second.round_down(lapse) } else { @second }, @ends)
pub live rush = Rush.at(desk.plan, desk.maze, Size(@now * 1000))

live spills = desk.forecast.outlooks.map(outlook => outlook.spill is not none)
live slopes = crowd.slopes(desk.layout, @spills)
pub live figures = crowd.figures(desk.layout, desk.maze, @slopes, @rush.queues)

pub fn go_to(moment: Int) {
  @is_playing = false
  @chosen = F64(moment)
}

pub fn set_speed(new_speed: Speed) { @speed = new_speed }

pub fn play_or_pause() {
  if @is_playing { return go_to(@now) }
  if @chosen is none or @now == @ends { @chosen = 0.0 }
  @is_playing = true
}

task play {
  run while @is_playing

  var last_frame = await Window.next_frame()
  loop {
    frame = await Window.next_frame()

    // A hidden tab gets no frames, so a long gap isn't made up.
    seconds = min(frame - last_frame, 250.0) / 1000.0
    last_frame = frame
    @chosen = (@chosen else 0.0) + seconds * @speed.factor
    if @now == @ends {
      // Afterward the plan goes back to the longest lines, which are what it's made for.
      (@is_playing, @chosen) = (false, none)
    }
  }
}
