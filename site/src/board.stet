// The plan on the screen.
import extra/zoomable { Zoomable }
import ./desk
import ./drawing
import ./frame { Frame }

pub view Board() {
  <div class="board">
    <Zoomable label="Plan of the site" fills={true} most={5.0}>
      <svg id="plan" class="plan" viewBox={Frame.of(desk.layout).view_box()}>
        <drawing.Ground layout={desk.layout}/>
        <drawing.Station layout={desk.layout} lift_rate={desk.plan.lift_rate}/>
        <drawing.Tracks layout={desk.layout} maze={desk.maze}/>
        <drawing.Fences fences={desk.layout.fences} posts={desk.needed.posts}/>
        <drawing.Entrances entrances={desk.layout.entrances}/>
        <drawing.LaneLabels maze={desk.maze}/>
      </svg>
    </Zoomable>
  </div>
}
