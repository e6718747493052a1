// What the keyboard does. One list feeds both the keys and the help.
import widgets/shortcuts { Command }
import ./desk
import ./geometry { Point, Segment }
import ./hand
import ./layout { grid }
import ./playback
import ./targets { Edit }
import ./tools { Stroke, Tool }

pub type Order =
  | choose(Tool)
  | undo
  | redo
  | remove
  | let_go
  | step(Int)
  | play
  | show_sheet
  | show_help

pub type Overlay = sheet | help

pub var overlay: Overlay? = none

pub live all: List<Command<Order>> = Tool.all.map(tool => Command {
  id: Order.choose(tool),
  label: "{tool.title} tool",
  keys: tool.shortcut,
})
  + [
    Command { id: Order.step(1), label: "Select the next thing", keys: "n" },
    Command { id: Order.step(-1), label: "Select the one before", keys: "b" },
    Command { id: Order.remove, label: "Remove a fence, gate or entrance", keys: "delete" },
    Command { id: Order.remove, label: "Remove a fence, gate or entrance", keys: "backspace" },
    Command { id: Order.let_go, label: "Give up a drag, or let go", keys: "escape" },
    Command { id: Order.undo, label: "Undo", keys: "mod+z" },
    Command { id: Order.redo, label: "Redo", keys: "mod+shift+z" },
    Command { id: Order.play, label: "Play or pause the rush", keys: "p" },
    Command { id: Order.show_sheet, label: "Setup plan", keys: "mod+p" },
    Command { id: Order.show_help, label: "Help", keys: "?" },
  ]

pub fn show(chosen: Overlay?) { @overlay = chosen }

// Any order ends a drag that's under way, and Escape or Undo does no more than that.
pub fn run(order: Order) {
  was_dragging = hand.is_dragging
  hand.cancel()
  if was_dragging and order is :let_go | :undo { return }
  match order {
    :choose(tool) => hand.choose(tool)
    :undo => desk.undo()
    :redo => desk.redo()
    :remove => if hand.selected is some(:piece(piece)) {
      hand.apply(Edit { layout: desk.layout.without(piece) })
    }
    :let_go => if hand.selected is none { hand.choose(:move) } else { hand.select(none) }
    :step(by) => step(by)
    :play => playback.play_or_pause()
    :show_sheet => show(:sheet)
    :show_help => show(:help)
  }
}

fn step(by: Int) {
  choices = targets.all(desk.layout, desk.maze)
  if choices.is_empty() { return }
  current = choices.find_where(choice => hand.selected == choice) else if by > 0 { -1 } else { 0 }
  hand.select(choices[(current + by).floor_mod(choices.size)])
  Window.focus("plan")
}

// While the plan has the focus, the arrows move what's selected, and Enter uses the tool.
pub fn press_on_plan(event: KeyEvent) {
  if hand.is_dragging or event.ctrl or event.meta or event.alt { return }
  if event.key == "Enter" { return draw_in_middle() }
  offset = match event.key {
    "ArrowLeft" => Point { x: -grid, y: 0 }
    "ArrowRight" => Point { x: grid, y: 0 }
    "ArrowUp" => Point { x: 0, y: -grid }
    "ArrowDown" => Point { x: 0, y: grid }
    else => return
  }

  if hand.selected is none { return }
  event.prevent_default()
  hand.nudge(offset, event.shift)
}

fn draw_in_middle() {
  if hand.tool is :move | :erase { return }
  middle = Point { x: desk.layout.width * grid, y: desk.layout.depth * grid }
  end = if hand.tool is :fence { middle.plus(Point { x: 0, y: 5 * grid }) } else { middle }
  hand.draw(Stroke { tool: hand.tool, line: Segment { from: middle, to: end } })
}
