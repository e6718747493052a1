// The results and settings, beside the plan.
import icons { Icon }
import extra/data_table
import widgets/tabs
import widgets/toasts
import ./desk
import ./layout { Layout }
import ./plan { Plan }
import ./report
import ./waits_panel { WaitsPanel }
import ./wording { meters }

table Section | title: Str {
  waits       | "Waits"
  lanes       | "Lanes"
  site        | "Lift and site"
}

pub view Panel() {
  var section = Section.waits

  <aside class="panel" aria-label="Results">
    <Totals/>
    for problem in report.problems(desk.plan, desk.maze) {
      <p class="problem"><Icon name={icons.triangle_alert}/>{problem}</p>
    }
    <tabs.Tabs
      id="results"
      aria-label="Results"
      items={Section.all}
      selected={@section}
      on.select={@section = value}
    >
      view label(item) { {item.title} }
    </tabs.Tabs>
    <tabs.Panel id="results" class="section">
      match @section {
        :waits => <WaitsPanel/>
        :lanes => <Lanes/>
        :site => <Settings/>
      }
    </tabs.Panel>
  </aside>
}

view Totals() {
  <dl class="totals">
    <div><dt>"Lanes hold"</dt><dd>{desk.maze.capacity().with_commas()}</dd></div>
    <div>
      <dt>"Flow an hour"</dt>
      <dd>{desk.readings.sum(reading => reading.flow).with_commas()}</dd>
    </div>
    <div><dt>"Posts"</dt><dd>{desk.needed.posts.size.with_commas()}</dd></div>
    <div><dt>"Nets"</dt><dd>{desk.needed.nets.size.with_commas()}</dd></div>
  </dl>
}

view Lanes() {
  live columns = [
    data_table.column("name", "Lane"),
    data_table.column("length", "Length"),
    data_table.column("holds", "Holds"),
    data_table.column("flow", "An hour"),
  ]
  live rows = report.lane_rows(desk.plan, desk.maze)
  live table = data_table.table(@rows, row => row.name, @columns)

  <data_table.Table table={@table} label="Lanes" empty="There are no lanes yet." cards={false}>
    view cell(row, field) {
      match field {
        "length" => "{row.length.map(length => meters(F64(length))) else "–"}"
        "flow" => "{row.flow.with_commas()}"
        else => "{@table.cell_text(row, field)}"
      }
    }
  </data_table.Table>
  <p class="note">
    "A lane is named after the entrances that use it. A person on skis takes 1.8 m of its length and "
    "75 cm of its width, with a fence within 3 m on each side. Along the station, its wall can be "
    "one of the sides. A lane that's under 1 m wide is closed, and one on a slant may need a "
    "little more."
  </p>
}

fn resize(layout: Layout) {
  if not desk.save_layout(layout) {
    toasts.show("Something stands beyond that edge. Move or remove it first.", kind: :warning)
  }
}

view Settings() {
  <label>
    "People the lift carries in an hour"
    <input
      inputmode="numeric"
      value={desk.plan.lift_rate}
      on.change={desk.save(Plan { ..desk.saved, lift_rate: value })}
    />
  </label>
  <label>
    "Minutes that the rush lasts"
    <input
      inputmode="numeric"
      value={desk.plan.rush_minutes}
      on.change={desk.save(Plan { ..desk.saved, rush_minutes: value })}
    />
  </label>
  <div class="pair">
    <label>
      "Site width in m"
      <input
        inputmode="numeric"
        value={desk.layout.width}
        on.change={resize(Layout { ..desk.saved.layout, width: value })}
      />
    </label>
    <label>
      "Site depth in m"
      <input
        inputmode="numeric"
        value={desk.layout.depth}
        on.change={resize(Layout { ..desk.saved.layout, depth: value })}
      />
    </label>
  </div>
  <label>
    "Length of a net"
    <select
      value={desk.plan.net_length}
      on.change={desk.save(Plan { ..desk.saved, net_length: value })}
    >
      for length in Set.of([150, 200, 250, 300, 400, 500, desk.plan.net_length]).keys().sorted() {
        <option value={length}>{meters(F64(length))}</option>
      }
    </select>
  </label>
}
