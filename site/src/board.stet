// The plan on the screen, where things are drawn and dragged.
import extra/zoomable { Zoomable }
import ./commands
import ./desk
import ./drawing { Line, Tag }
import ./frame { Frame }
import ./hand
import ./skiers { Skiers, SpillTags }
import ./targets { Target }
import ./vector { Vector }
import ./wording { meters }

pub view Board() {
  <div class="board">
    <Zoomable label="View of the plan" fills={true} most={5.0}>
      <svg
        id="plan"
        class="plan tool-{hand.tool.name}"
        class.can-grab={hand.hovered is not none}
        class.is-dragging={hand.is_dragging}
        viewBox={Frame.of(desk.layout).view_box()}
        role="application"
        aria-label="Plan of the site"
        tabindex="0"
        on.pointerdown={if hand.press(event) { event.stop_propagation() }}
        on.pointermove={hand.move(event)}
        on.pointerup={hand.release(event)}
        on.pointercancel={hand.cancel()}
        on.pointerleave={hand.leave()}
        on.keydown={commands.press_on_plan(event)}
      >
        <drawing.Ground layout={desk.layout}/>
        <drawing.Station
          layout={desk.layout}
          lift_rate={desk.plan.lift_rate}
          unused_gates={desk.maze.unused_gates}
        />
        <drawing.Tracks layout={desk.layout} maze={desk.maze}/>
        if hand.hovered is some(target) { <Halo class="hovered" target={target}/> }
        if hand.selected is some(target) { <Halo class="selected" target={target}/> }
        <Skiers/>
        <drawing.Fences fences={desk.layout.fences}/>
        <drawing.Posts needed={desk.needed}/>
        <drawing.Faults layout={desk.layout} maze={desk.maze}/>
        <drawing.LaneLabels layout={desk.layout} maze={desk.maze}/>
        <drawing.Merges maze={desk.maze}/>
        <drawing.Entrances entrances={desk.layout.entrances}/>
        <SpillTags/>
        <Guides/>
      </svg>
    </Zoomable>
  </div>
}

view Halo(target: Target, ...g) {
  <g class="halo" ...>
    if target is :piece(piece) {
      if desk.layout.line_of(piece) is some(line) { <Line along={line}/> }
    } else {
      for index, post in target.posts(desk.layout) key index {
        <circle cx={post.x} cy={post.y} r="32"/>
      }
    }
  </g>
}

// Where a tool would draw, and the length of what it's drawing.
view Guides() {
  if hand.crosshair is some(point) {
    <circle class="crosshair" cx={point.x} cy={point.y} r="16"/>
  }
  if hand.is_dragging
      and hand.selected is some(:piece(piece))
      and desk.layout.line_of(piece) is some(line) {
    beside = Vector.of(line.middle()).plus(Vector.of(line.left()).unit().times(110.0))
    <Tag class="measure" layout={desk.layout} at={beside} text={meters(line.length())}/>
  }
}
