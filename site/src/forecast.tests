import ./helpers { comb, small_lane }
import ./layout { Arrivals, Layout }
import ./maze { survey }
import ./plan { LiftRate, RushMinutes }

fn forecast_for(layout: Layout) -> Forecast {
  Forecast(Plan(layout, lift_rate: 1200, rush_minutes: 10), survey(layout))
}

// This lane holds ten, and the lift takes one person every three seconds.
fn one_lane(arrivals: Arrivals) -> Forecast {
  var layout = small_lane(1.5, 9)
  layout.entrances[0].arrivals = arrivals
  forecast_for(layout)
}

test "a line grows by what the lift can't carry" {
  // Of 300 people, 200 ride during the rush. The last one waits for 100 more seats.
  busy = one_lane(1800)
  expect busy.clears_at == 15 * minute and busy.longest_wait() == 5 * minute
  expect busy.outlooks[0].waits[..2] == [30_000, 60_000]

  // The line grows by one every six seconds, so the eleventh person is left over at 66 seconds.
  expect busy.outlooks[0].spill == Spill { starts_at: 66_000, most_people: 90 }
}

test "there's no wait or spill while the lift keeps up" {
  expect one_lane(600).longest_wait() == 0 and one_lane(600).outlooks[0].spill is none
}

test "with nobody coming, there's nothing to report" {
  expect one_lane(0).longest_wait() is none and one_lane(0).clears_at == 0
  expect forecast_for(Layout {}) == Forecast { outlooks: [], clears_at: 0 }
}

test "with equal crowds, the lanes behind two merges wait and the one behind one doesn't" {
  // A's 600 an hour is just its half. B and C get 300 each, so their last people wait ten more
  // minutes at that pace, or about five once A has emptied.
  [a, b, c] = forecast_for(comb(600, 600, 600)).outlooks else panic("three entrances")
  expect (a.longest_wait() else 0) < 30_000 and a.spill is none
  for outlook in [b, c] {
    expect ((outlook.longest_wait() else 0) - 5 * minute).abs() <= 10_000
    expect outlook.spill is not none
  }
}

// With one lane there are no turns, so each person takes the first free seat after they come.
fn one_line(arrivals: Int, lift_rate: Int, minutes: Int, holds: Int) -> Forecast {
  came = List.filled_by(arrivals * minutes / 60, index => (index + 1) * 3_600_000 / arrivals)
  var outlook = Outlook { waits: List.filled(minutes, none) }
  var seat = 0, now = 0, boarded = 0, joined = 0
  while boarded < came.size {
    seat += 1
    now = (seat * 3_600_000).ceil_div(lift_rate)
    while joined < came.size and came[joined] <= now { joined += 1 }
    if boarded < joined {
      edit longest = outlook.waits[came[boarded].ceil_div(60_000) - 1]
      longest = max(longest else 0, now - came[boarded])
      boarded += 1
    }

    left_over = joined - boarded - holds
    if left_over > (outlook.spill?.most_people else 0) {
      outlook.spill = Spill { starts_at: outlook.spill?.starts_at else now, most_people: left_over }
    }
  }

  Forecast { outlooks: [outlook], clears_at: now }
}

test "one lane's waits and spill are those of a plain line" (
  arrivals: Arrivals,
  lift_rate: LiftRate,
  rush_minutes: RushMinutes,
) {
  set_time_limit(120s)
  var layout = small_lane(1.5, 9)
  layout.entrances[0].arrivals = arrivals
  expect Forecast(Plan(layout, lift_rate: lift_rate, rush_minutes: rush_minutes), survey(layout))
    == one_line(arrivals, lift_rate, rush_minutes, 10)
}
