import ./drawing
import ./examples { Example }
import ./frame { Frame }
import ./materials
import ./maze { survey }

var example = Example.side_entry

view Page() {
  live plan = @example.plan()
  live maze = survey(@plan.layout)

  <main>
    <select aria-label="Example" value={edit @example}>
      for choice in Example.all { <option value={choice.name}>{choice.title}</option> }
    </select>
    <svg class="plan" viewBox={Frame.of(@plan.layout).view_box()} role="img" aria-label="Plan">
      <drawing.Ground layout={@plan.layout}/>
      <drawing.Station layout={@plan.layout} lift_rate={@plan.lift_rate}/>
      <drawing.Tracks layout={@plan.layout} maze={@maze}/>
      <drawing.Fences
        fences={@plan.layout.fences}
        posts={materials.needed_for(@plan.layout.fences, 250).posts}
      />
      <drawing.Entrances entrances={@plan.layout.entrances}/>
      <drawing.LaneLabels maze={@maze}/>
    </svg>
  </main>
}
