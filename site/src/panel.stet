// The results and settings, beside the plan.
import icons { Icon }
import extra/data_table
import widgets/tabs
import widgets/toasts
import ./desk
import ./geometry { Point }
import ./layout { Layout }
import ./limits { Limits }
import ./number_field { NumberField }
import ./report
import ./waits_panel { WaitsPanel }
import ./wording { meters }

table Section | title: Str {
  waits       | "Waits"
  lanes       | "Lanes"
  site        | "Lift and site"
}

pub view Panel() {
  var section = Section.waits

  <aside class="panel" aria-label="Results">
    <Totals/>
    for index, problem in report.problems(desk.plan, desk.maze) key index {
      <p class="problem"><Icon name={icons.triangle_alert}/>{problem}</p>
    }
    <tabs.Tabs
      id="results"
      aria-label="Results"
      items={Section.all}
      selected={@section}
      on.select={@section = value}
    >
      view label(item) { {item.title} }
    </tabs.Tabs>
    <tabs.Panel id="results" class="section">
      match @section {
        :waits => <WaitsPanel/>
        :lanes => <Lanes/>
        :site => <Settings/>
      }
    </tabs.Panel>
  </aside>
}

view Totals() {
  <dl class="totals">
    <div><dt>"Lanes hold"</dt><dd>{desk.maze.capacity().with_commas()}</dd></div>
    <div>
      <dt>"Flow an hour"</dt>
      <dd>{desk.readings.sum(reading => reading.flow).with_commas()}</dd>
    </div>
    <div>
      <dt>"Posts"</dt>
      <dd>{desk.needed.posts().size.with_commas()}</dd>
      <dd class="post-kinds">
        "{desk.needed.anchor_posts.size.with_commas()} anchor, "
        "{desk.needed.light_posts.size.with_commas()} light"
      </dd>
    </div>
    <div><dt>"Nets"</dt><dd>{desk.needed.nets.size.with_commas()}</dd></div>
  </dl>
}

view Lanes() {
  live columns = [
    data_table.column("name", "Lane"),
    data_table.column("length", "Length"),
    data_table.column("holds", "Holds"),
    data_table.column("flow", "An hour"),
  ]
  live rows = report.lane_rows(desk.plan, desk.maze)
  live table = data_table.table(@rows, row => row.name, @columns)

  <data_table.Table table={@table} label="Lanes" empty="There are no lanes yet." cards={false}>
    view cell(row, field) {
      match field {
        "length" => "{row.length.map(length => meters(F64(length))) else "–"}"
        "flow" => "{row.flow.with_commas()}"
        else => "{@table.cell_text(row, field)}"
      }
    }
  </data_table.Table>
  <p class="note">
    "A lane is named after the entrances that use it. A person on skis takes 1.8 m of its length and "
    "75 cm of its width. Its pens and branches count toward it if they're fenced in. Where there's a "
    "gap, people only count along its way, with a fence within 3 m on each side. Along the station, "
    "its wall can be one of the sides. A lane that's under 1 m wide is closed, and one on a slant "
    "may need a little more."
  </p>
}

view Setting(label: Str, number: Int, limits: Limits, on.enter: Int) {
  <label>
    {label}
    <NumberField label={label} number={number} limits={limits} on.enter={on.enter(value)}/>
  </label>
}

const width_label = "Site width in m"
const depth_label = "Site depth in m"

// `how_far` measures a point in the direction that has changed.
fn resize(layout: Layout, label: Str, how_far: fn(Point) -> Int) {
  if desk.save_layout(layout) { return }
  farthest = layout.ends().map(how_far).max() else panic("an empty site can be any size")
  toasts.show("Something stands beyond that edge. Move or remove it first.", kind: :warning)
  number_field.refuse(label, Limits { ..limits.site_size, low: farthest.ceil_div(100) })
}

view Settings() {
  <Setting
    label="People the lift carries in an hour"
    number={desk.plan.lift_rate}
    limits={limits.lift_rate}
    on.enter={desk.change(it => it.lift_rate = value)}
  />
  <Setting
    label="Minutes that the rush lasts"
    number={desk.plan.rush_minutes}
    limits={limits.rush_minutes}
    on.enter={desk.change(it => it.rush_minutes = value)}
  />
  <div class="pair">
    <Setting
      label={width_label}
      number={desk.layout.width}
      limits={limits.site_size}
      on.enter={resize(Layout { ..desk.saved.layout, width: value }, width_label, end => end.x)}
    />
    <Setting
      label={depth_label}
      number={desk.layout.depth}
      limits={limits.site_size}
      on.enter={resize(Layout { ..desk.saved.layout, depth: value }, depth_label, end => end.y)}
    />
  </div>
  <label>
    "Length of a net"
    <select value={desk.plan.net_length} on.change={desk.change(it => it.net_length = value)}>
      for length in Set.of([150, 200, 250, 300, 400, 500, desk.plan.net_length]).keys().sorted() {
        <option value={length}>{meters(F64(length))}</option>
      }
    </select>
  </label>
}
