// The tool that's in hand, the drag that's under way, and what's selected.
import widgets/toasts
import ./desk
import ./frame { Frame }
import ./geometry { Point, Segment }
import ./layout { Layout, max_fences, max_gates }
import ./targets { Edit, Target }
import ./tools { Stroke, Tool, snapped }
import ./vector { Vector }

// `start` is the layout that the drag began on, and `outcome` is the latest edit that fitted.
type Drag {
  pointer: Int,
  pressed_at: Vector,
  start: Layout,
  stroke: Stroke,
  has_moved: Bool = false,
  outcome: Edit? = none,
}

// A run of arrow keys is one drag, which began on `start`. It lasts while the plan is at
// `revision`.
type Run { start: Layout, held: Target, offset: Point, is_untied: Bool, revision: Int }

fn Run.outcome(self) -> Edit { @held.moved(@start, @offset, is_untied: @is_untied) }

// A selection is kept with the layout that was `shown`, so that after an Undo it can't mean some
// other piece. Its edit is kept as it was made, since a gate may only be passing over another.
type Selection { made_by: Edit, shown: Layout }

pub var tool = Tool.move

var drag: Drag? = none
var run: Run? = none
var pointer_at: (Vector, F64)? = none

var latest: Selection? = none

pub live selected = if @latest is some(it) and it.shown == desk.layout {
  it.made_by.selected_in(it.shown)
} else {
  none
}

pub live is_dragging = @drag is not none

// What a press would take hold of.
pub live hovered = if @drag is none and @pointer_at is some((at, slack)) {
  under(@tool, at, slack)
} else {
  none
}

// Where a tool that draws would start.
pub live crosshair = if @tool is :move | :erase {
  none
} else {
  @pointer_at.map(((at, _)) => on_site(at))
}

pub fn choose(chosen: Tool) {
  cancel()
  @tool = chosen
}

pub fn select(take target: Target?) {
  @run = none
  remember(Edit { layout: desk.layout, selected: target })
}

// The desk has to be showing this edit already.
fn remember(outcome: Edit) { @latest = Selection { made_by: outcome, shown: desk.layout } }

// Moves what's selected a little farther, from where it was when the run of keys began.
pub fn nudge(by: Point, has_shift: Bool) {
  if @selected is none { return }
  going = if @run is some(it) and it.revision == desk.revision { @run } else { none }
  if going is none { select(@selected) }
  some(Edit { layout: start, selected: some(held) }) = copy @latest?.made_by else return
  is_untied = has_shift and held is :piece(_)

  // Shift unties a piece from where it is now, and it stays untied for the rest of the run.
  so_far = if going is some(it) and (it.is_untied or not is_untied) {
    it
  } else {
    Run { start, held, offset: Point { x: 0, y: 0 }, is_untied, revision: desk.revision }
  }

  // A press that the edge stops isn't counted. One that doesn't fit is, so the next can get past.
  farther = Run { ..so_far, offset: so_far.offset.plus(by) }
  if farther.outcome() == so_far.outcome() { return }
  apply(farther.outcome())
  @run = Run { ..farther, revision: desk.revision }
}

// Returns false if the press was on open snow, where it's free to pan the plan.
pub fn press(event: PointerEvent) -> Bool {
  if @drag is not none { return true }
  if event.button != 0 { return false }
  (at, slack) = locate(event)
  held = under(@tool, at, slack)
  select(if @tool is :move { held } else { none })
  if held is none and @tool is :move | :erase { return false }

  line = Segment { from: on_site(at), to: on_site(at) }
  stroke = Stroke { tool: @tool, line, held, is_untied: event.shift }
  @drag = Drag { pointer: event.id, pressed_at: at, start: desk.saved.layout, stroke }
  true
}

pub fn move(event: PointerEvent) {
  (at, slack) = locate(event)
  @pointer_at = if event.touch { none } else { (at, slack) }
  var current = drag_of(event) else return

  // A hand that shakes during a click hasn't begun a drag.
  if not current.has_moved and at.minus(current.pressed_at).length() < slack / 2.0 { return }
  end = if @tool is :move {
    current.stroke.line.from.plus(snapped(at.minus(current.pressed_at)))
  } else {
    on_site(at)
  }

  if end == current.stroke.line.to { return }

  current.stroke.line.to = end
  if not current.stroke.is_click() { current.has_moved = true }
  proposed = if current.stroke.is_click() { none } else { current.stroke.applied_to(current.start) }
  fits = proposed.map(it => desk.saved.with_layout(it.layout) is not none) else true

  // A move that doesn't fit stays where it last did, and anything else that doesn't isn't drawn.
  if fits { current.outcome = proposed } else if @tool is not :move { current.outcome = none }
  show(current)
  @drag = current
}

pub fn release(event: PointerEvent) {
  current = drag_of(event) else return
  @drag = none
  desk.drop_preview()
  if @tool is :move {
    if current.outcome is some(outcome) { apply(outcome) }
  } else if not (current.has_moved and current.stroke.is_click()) {
    draw(current.stroke)
  }
}

pub fn leave() { @pointer_at = none }

pub fn cancel() {
  current = @drag.take() else return
  desk.drop_preview()
  if current.start == desk.layout and @tool is :move { select(current.stroke.held) }
}

pub fn draw(stroke: Stroke) {
  if stroke.tool is :entrance and desk.layout.free_sign() is none {
    return toasts.show("A plan can have six entrances, from A to F.", kind: :warning)
  }

  if stroke.applied_to(desk.layout) is some(outcome) { apply(outcome) }
}

// Saves an edit, or says why it can't be made.
pub fn apply(outcome: Edit) {
  if desk.save_layout(outcome.layout) {
    remember(outcome)
  } else if outcome.layout.fences.size > max_fences or outcome.layout.gates.size > max_gates {
    toasts.show("A plan can have {max_fences} fences and {max_gates} gates.", kind: :warning)
  } else {
    toasts.show("That doesn't fit there.", kind: :warning)
  }
}

// The drag that this pointer is making. It's given up if something else has changed the layout.
fn drag_of(event: PointerEvent) -> Drag? {
  current = try @drag
  if current.start != desk.saved.layout {
    cancel()
    return none
  }

  if current.pointer == event.id { current } else { none }
}

fn show(current: Drag) {
  unchanged = Edit {
    layout: current.start,
    selected: if @tool is :move { current.stroke.held } else { none },
  }

  outcome = current.outcome else unchanged
  desk.preview(desk.saved.with_layout(outcome.layout) else return)
  remember(outcome)
}

fn under(with_tool: Tool, at: Vector, slack: F64) -> Target? {
  match with_tool {
    :move => targets.pick(desk.layout, desk.maze, at, slack)
    :erase => :piece(try targets.pick_piece(desk.layout, at, slack))
    else => none
  }
}

// Where the pointer is on the plan, and by how much it may miss what it's aimed at.
fn locate(event: PointerEvent) -> (Vector, F64) {
  (at, centimeters_a_pixel) =
    Frame.of(desk.layout).point_under(Vector { x: event.x, y: event.y }, event.width, event.height)
  (at, centimeters_a_pixel * if event.touch { 16.0 } else { 9.0 })
}

fn on_site(at: Vector) -> Point {
  desk.layout.nearest_on_site(if @tool is :erase { at.rounded() } else { snapped(at) })
}
