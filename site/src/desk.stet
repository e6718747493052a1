// The plan that's being worked on, which is saved in the browser, and all that follows from it.
import json
import storage
import extra/undo
import ./examples { Example }
import ./forecast { Forecast }
import ./layout { Layout }
import ./materials
import ./maze { survey }
import ./plan { Plan }
import ./report

live store = storage.slot("plan", Example.side_entry.plan(), on.outside_change: start_afresh())

var history = undo.History<Plan>.new(max_steps: 200)

// The plan as it would be if the drag that's under way ended now. It isn't saved.
var draft: Plan? = none

// This goes up with every change to the saved plan, even one that takes another back.
pub var revision = 0

// The text of a saved plan that couldn't be read.
pub var unread_text = find_unread_text()

pub live saved = @store.value
pub live plan = @draft else @saved
pub live layout = @plan.layout
pub live maze = survey(@plan.layout)
pub live forecast = Forecast(@plan, @maze)
pub live readings = report.readings(@plan, @maze, @forecast)
pub live needed = materials.needed_for(@layout.fences, @plan.net_length)
pub live can_undo = @history.can_undo()
pub live can_redo = @history.can_redo()

// Undo mustn't erase what another tab has done.
fn start_afresh() {
  @history.clear()
  @draft = none
  @revision += 1
  @unread_text = find_unread_text()
}

// The slot leaves such a text where it is until the next save, and then moves it to a second key.
fn find_unread_text() -> Text? {
  Storage.get(:local, if @store.is_unreadable { "plan" } else { "plan.unread" })
}

pub fn discard_unread_text() {
  // The slot itself would skip this save, since its value hasn't changed.
  if @store.is_unreadable { _ = Storage.set(:local, "plan", json.encode(@saved)) }
  _ = Storage.set(:local, "plan.unread", none)
  @unread_text = none
}

// Saves a new version of the plan, as one step that can be undone.
pub fn save(changed: Plan) {
  @draft = none
  if changed == @saved { return }
  @history.record(@saved)
  put(changed)
}

// Saves a change to the plan's name or settings.
pub fn change(make_change: fn(edit Plan)) {
  var changed = copy @saved
  make_change(edit changed)
  save(changed)
}

fn put(changed: Plan) {
  @revision += 1
  @store.set(changed)
}

// Returns false, and changes nothing, if the layout couldn't be set out.
pub fn save_layout(layout: Layout) -> Bool {
  save(@saved.with_layout(layout) else return false)
  true
}

pub fn preview(changed: Plan) { @draft = changed }

pub fn drop_preview() { @draft = none }

pub fn undo() {
  var earlier = copy @saved
  @draft = none
  if @history.undo(edit earlier) { put(earlier) }
}

pub fn redo() {
  var later = copy @saved
  @draft = none
  if @history.redo(edit later) { put(later) }
}
