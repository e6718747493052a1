// The tools above the plan, and beside them what the tool does or what's selected.
import icons { Icon }
import ./commands
import ./desk
import ./hand
import ./layout { Layout, Piece }
import ./targets { Edit, Target }
import ./tools { Tool }
import ./wording { meters, place }

pub view ToolBar() {
  <div class="tool-bar">
    <div class="tools" role="group" aria-label="Tools">
      for tool in Tool.all {
        <button
          class="ghost"
          aria-pressed={hand.tool == tool}
          data-tip={tool.title}
          data-tip-keys={tool.shortcut.upper_ascii()}
          on.click={hand.choose(tool)}
        >
          <ToolIcon tool={tool}/>
          {tool.title}
        </button>
      }
    </div>
    <div class="inspector">
      <p role="status">
        if hand.selected is some(target) {
          {describe(desk.layout, target)}
        } else {
          {hand.tool.hint}
        }
      </p>
      if hand.selected is some(:piece(piece)) { <PieceButtons piece={piece}/> }
    </div>
  </div>
}

view ToolIcon(tool: Tool) {
  match tool {
    :move => <Icon name={icons.mouse_pointer_2}/>
    :fence => <Icon name={icons.fence}/>
    :merge => <Icon name={icons.merge}/>
    :entrance => <Icon name={icons.log_in}/>
    :gate => <Icon name={icons.ticket_check}/>
    :erase => <Icon name={icons.eraser}/>
  }
}

view PieceButtons(piece: Piece) {
  if piece is :entrance(_) {
    <button class="small" on.click={turn_round(piece)}>"Turn round"</button>
  }
  <button class="small" on.click={commands.run(:remove)}>"Remove"</button>
}

fn turn_round(piece: Piece) {
  line = desk.layout.line_of(piece) else return
  hand.apply(Edit {
    layout: desk.layout.with_line(piece, line.reversed()),
    selected: :piece(piece),
  })
}

fn describe(layout: Layout, target: Target) -> Text {
  match target {
    :post(point) => "Post at {place(point)}"
    :merge(posts) => "Merge, made of {posts.size.with_noun("post")}"
    :piece(piece) => {
      line = layout.line_of(piece) else return ""
      name = match piece {
        :fence(index) => "Fence {index + 1}"
        :gate(_) => "Gate"
        :entrance(index) => "Entrance {layout.entrances[index].sign.letter}"
      }

      "{name}, {meters(line.length())}, from {place(line.from)} to {place(line.to)}"
    }
  }
}
