import ./helpers { comb, straight_lane }
import ./layout { Arrivals, Layout }
import ./maze { survey }

fn forecast_for(layout: Layout) -> Forecast {
  Forecast(Plan { layout, lift_rate: 1200, rush_minutes: 10 }, survey(layout))
}

// This lane holds ten, and the lift takes one person every three seconds.
fn one_lane(arrivals: Arrivals) -> Forecast {
  var layout = straight_lane(1.5, 9)
  layout.entrances[0].arrivals = arrivals
  forecast_for(layout)
}

test "a line grows by what the lift can't carry" {
  // Of 300 people, 200 ride during the rush. The last one waits for 100 more seats.
  busy = one_lane(1800)
  expect busy.clears_at == 15 * minute and busy.longest_wait() == 5 * minute
  expect busy.outlooks[0].waits[..2] == [30_000, 60_000]

  // The line grows by one every six seconds, so the eleventh person is left over at 66 seconds.
  expect busy.outlooks[0].spill == Spill { starts_at: 66_000, most_people: 90 }
}

test "there's no wait or spill while the lift keeps up" {
  expect one_lane(600).longest_wait() == 0 and one_lane(600).outlooks[0].spill is none
}

test "with nobody coming, there's nothing to report" {
  expect one_lane(0).longest_wait() is none and one_lane(0).clears_at == 0
  expect forecast_for(Layout {}) == Forecast { outlooks: [], clears_at: 0 }
}

test "with equal crowds, the lanes behind two merges wait and the one behind one doesn't" {
  // A's 600 an hour is just its half. B and C get 300 each, so their last people wait ten more
  // minutes at that pace, or about five once A has emptied.
  [a, b, c] = forecast_for(comb(600, 600, 600)).outlooks else panic("three entrances")
  expect (a.longest_wait() else 0) < 30_000 and a.spill is none
  for outlook in [b, c] {
    expect ((outlook.longest_wait() else 0) - 5 * minute).abs() <= 10_000
    expect outlook.spill is not none
  }
}
