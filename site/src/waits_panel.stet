// The wait from each entrance, and the crowds that cause it.
import icons { Icon }
import ./desk
import ./layout { Arrivals, Entrance }
import ./limits
import ./number_field { NumberField }
import ./plan { Plan }
import ./report { Reading }
import ./wording { duration }

pub view WaitsPanel() {
  <p class="verdict">{report.verdict(desk.readings)}</p>
  <ul class="readings">
    for reading in desk.readings key reading.entrance.sign {
      <EntranceCard reading={reading} longest={desk.forecast.longest_wait() else 0}/>
    }
  </ul>
}

view EntranceCard(reading: Reading, longest: Int) {
  letter = reading.entrance.sign.letter

  <li class="reading sign-{reading.entrance.sign.name}">
    <header>
      <span class="sign">{letter}</span>
      <input
        aria-label="Name of entrance {letter}"
        placeholder="Entrance {letter}"
        maxlength="24"
        value={reading.entrance.name}
        on.change={desk.save(desk.saved.with_entrance(Entrance {
          ..reading.entrance,
          name: value,
        }))}
      />
      <strong class="wait">
        match reading.route {
          :open(_) => "{reading.outlook.longest_wait().map(duration) else "Nobody"}"
          :too_narrow(_, _) => <span class="danger">"Too narrow"</span>
          :no_gate => <span class="danger">"No way to a gate"</span>
        }
      </strong>
    </header>
    if reading.route is :open(_) { <Outcome reading={reading} longest={longest}/> }
    <CrowdField entrance={reading.entrance}/>
  </li>
}

view Outcome(reading: Reading, longest: Int) {
  percent = (reading.outlook.longest_wait() else 0) * 100 / max(longest, 1)
  seats = wording.share(reading.share)

  <div class="bar"><div style.width="{percent}%"></div></div>
  <p class="turns">
    "{reading.merges.with_noun("merge")} · {seats} · {reading.flow.with_commas()} an hour get on"
  </p>
  if reading.outlook.spill is some(spill) {
    <p class="spill danger">
      <Icon name={icons.triangle_alert}/>
      "Up to {spill.most_people.with_commas()} on the slope, starting after {duration(spill.starts_at)}"
    </p>
  }
}

view CrowdField(entrance: Entrance) {
  fn with_arrivals(arrivals: Arrivals) -> Plan {
    desk.saved.with_entrance(Entrance { ..entrance, arrivals })
  }

  <div class="crowd-field">
    // A slide that ends where it began sends no change, so letting go saves what's shown too.
    <input
      type="range"
      aria-label="Crowd at {entrance.sign.letter}"
      min="0"
      max="4000"
      step="50"
      value={entrance.arrivals}
      on.input={desk.preview(with_arrivals(value))}
      on.change={desk.save(with_arrivals(value))}
      on.pointerup={desk.save(desk.plan)}
    />
    <NumberField
      label="Arrivals an hour at {entrance.sign.letter}"
      number={entrance.arrivals}
      limits={limits.arrivals}
      on.enter={desk.save(with_arrivals(value))}
    />
    "arrive an hour"
  </div>
}
