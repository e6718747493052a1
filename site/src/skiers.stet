// The people who are waiting at the moment that's shown.
import ./desk
import ./drawing { Tag }
import ./playback
import ./vector { Vector }

pub view Skiers() {
  <g class="skiers" class.gliding={not playback.is_time_lapse}>
    for figure in playback.figures {
      (middle, heading) = (figure.spot.line.middle(), Vector.of(figure.spot.line.span()).unit())

      // A matrix turns the short way round when it's animated, where an angle might spin.
      <g
        class="skier sign-{figure.sign.name}"
        style.transform="matrix({heading.x}, {heading.y}, {-heading.y}, {heading.x}, {middle.x}, {middle.y})"
      >
        <path d="M -76 -10 H 78 M -76 10 H 78"/>
        <ellipse cx="-8" rx="21" ry="30"/>
        <circle cx="0" r="13"/>
      </g>
    }
  </g>
}

pub view SpillTags() {
  for index, entrance in desk.layout.entrances key entrance.sign {
    people = playback.rush.queues.on_slope[index].size
    if people > 0 {
      <Tag
        class="alarm spill-tag"
        layout={desk.layout}
        at={drawing.outside(desk.layout, entrance.line)}
        text="+{people.with_commas()}"
      />
    }
  }
}
