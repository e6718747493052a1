// The setup plan that the crew takes out onto the snow.
import fields { Fields }
import icons { Icon }
import extra/data_table
import widgets/dialog
import ./desk
import ./drawing
import ./frame { Frame }
import ./layout { max_fences }
import ./report { Reading }
import ./vector { Vector }
import ./wording { duration, meters, place }

pub view Sheet(on.close) {
  <dialog.Dialog class="sheet" aria-label="Setup plan" on.close={on.close()}>
    <header>
      <h2>
        if desk.plan.title.is_blank() { "Setup plan" } else { "Setup plan: {desk.plan.title}" }
      </h2>
      <button class="primary" on.click={Window.print()}><Icon name={icons.printer}/>"Print"</button>
      <button on.click={on.close()}>"Close"</button>
    </header>
    <Counts/>
    for index, problem in report.problems(desk.plan, desk.maze) key index {
      <p class="fault">"Not ready: {problem}"</p>
    }
    <Drawing/>
    <p class="note">
      "A square is an anchor post, and a dot is a light post. The grid's lines are 1 m apart. "
      "Positions are meters across / down from the top left."
    </p>
    <h3>"Gates and entrances"</h3>
    <OpeningTable/>
    <h3>"Fences"</h3>
    <p class="note">
      "Set them out in this order. A post or a net that two fences share is listed with the first. "
      "A shared post is an anchor if either fence ends there."
    </p>
    <FenceTable/>
  </dialog.Dialog>
}

view Counts() {
  <dl class="counts">
    <div><dt>"Posts"</dt><dd>{desk.needed.posts().size}</dd></div>
    <div><dt>"Anchor posts"</dt><dd>{desk.needed.anchor_posts.size}</dd></div>
    <div><dt>"Light posts"</dt><dd>{desk.needed.light_posts.size}</dd></div>
    <div>
      <dt>"Nets of {meters(F64(desk.plan.net_length))}"</dt><dd>{desk.needed.nets.size}</dd>
    </div>
    <div><dt>"Fence in all"</dt><dd>{meters(desk.needed.nets.sum(net => net.length()))}</dd></div>
    <div><dt>"Entrance signs"</dt><dd>{desk.layout.entrances.size}</dd></div>
    <div><dt>"Lanes hold"</dt><dd>{desk.maze.capacity()}</dd></div>
  </dl>
}

view Drawing() {
  <svg
    class="plan"
    viewBox={Frame.of(desk.layout).view_box()}
    role="img"
    aria-label="The numbered fences and their posts"
  >
    <drawing.Ground layout={desk.layout}/>
    <drawing.Station
      layout={desk.layout}
      lift_rate={desk.plan.lift_rate}
      unused_gates={desk.maze.unused_gates}
    />
    <drawing.Faults layout={desk.layout} maze={desk.maze}/>
    <drawing.Fences fences={desk.layout.fences}/>
    <drawing.Merges maze={desk.maze}/>
    <drawing.Entrances entrances={desk.layout.entrances}/>
    // The crew counts posts off the paper, so no sign or tag may cover one.
    <drawing.Posts needed={desk.needed}/>
    for index, fence in desk.layout.fences key index {
      // The number stands beside its fence, where it can't hide a post.
      at = Vector.of(fence.middle()).plus(Vector.of(fence.left()).unit().times(38.0))
      <text class="fence-number" x={at.x} y={at.y}>{index + 1}</text>
    }
  </svg>
}

data OpeningRow { name: Text, from: Text, to: Text, outlook: Text }
OpeningRow is Fields

fn opening_rows() -> List<OpeningRow> {
  var rows = List<OpeningRow>()
  for index, gate in desk.layout.gates {
    rows.push(OpeningRow {
      name: "Gate {index + 1}",
      from: place(gate.from),
      to: place(gate.to),
      outlook: if desk.maze.unused_gates.has(index) { "Unused" } else { "" },
    })
  }

  for reading in desk.readings {
    (entrance, line) = (reading.entrance, reading.entrance.line)
    name = "{entrance.sign.letter} {entrance.name}"
    rows.push(OpeningRow {
      name,
      from: place(line.from),
      to: place(line.to),
      outlook: outlook_of(reading),
    })
  }

  rows
}

fn outlook_of(reading: Reading) -> Text {
  if reading.route is not :open(_) { return "Closed" }
  wait = duration(reading.outlook.longest_wait() else return "Nobody comes")
  spill = reading.outlook.spill else return "Waits up to {wait}"
  "Waits up to {wait}, with {spill.most_people.with_commas()} on the slope"
}

view OpeningTable() {
  live columns = [
    data_table.column("name", "Opening", sortable: false),
    data_table.column("from", "From", sortable: false),
    data_table.column("to", "To", sortable: false),
    data_table.column("outlook", "In a rush of {desk.plan.rush_minutes} min", sortable: false),
  ]
  live rows = opening_rows()
  live table = data_table.table(@rows, row => row.name, @columns)

  <data_table.Table
    class="openings"
    table={@table}
    label="Gates and entrances"
    empty="There are none yet."
    cards={false}
  />
}

data FenceRow {
  number: Int,
  from: Text,
  to: Text,
  length: Text,
  anchor_posts: Int,
  light_posts: Int,
  nets: Int,
}

FenceRow is Fields

fn fence_rows() -> List<FenceRow> {
  List.filled_by(desk.needed.runs.size, index => {
    run = desk.needed.runs[index]
    (from, to, length) = (place(run.fence.from), place(run.fence.to), meters(run.fence.length()))
    FenceRow {
      number: index + 1,
      from,
      to,
      length,
      anchor_posts: run.anchor_posts,
      light_posts: run.light_posts,
      nets: run.nets,
    }
  })
}

view FenceTable() {
  live columns = [
    data_table.column("number", "Fence", sortable: false),
    data_table.column("from", "From", sortable: false),
    data_table.column("to", "To", sortable: false),
    data_table.column("length", "Length", sortable: false, numeric: true),
    data_table.column("anchor_posts", "New anchor posts", sortable: false),
    data_table.column("light_posts", "New light posts", sortable: false),
    data_table.column("nets", "New nets", sortable: false),
  ]
  live rows = fence_rows()

  // One page has every fence. A table with no pages would draw only the rows that are in view.
  live table = data_table.table(@rows, row => "{row.number}", @columns, data_table.Query {
    page_size: max_fences,
  })

  <data_table.Table
    class="fence-list"
    table={@table}
    label="Fences"
    empty="There are no fences yet."
    cards={false}
  />
}
