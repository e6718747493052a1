// Puts another plan in the present one's place, and keeps that one in the browser.
import storage
import widgets/toasts
import ./desk
import ./examples { Example }
import ./kept { Kept }
import ./plan { Plan }
import ./plan_files

live store = storage.slot("earlier", Kept {}, shows_notice: false)

pub live all = @store.value.plans

pub action replace_with(other: Plan) {
  restart if running

  if other != desk.saved and not keep(desk.saved) {
    refusal = "Your plan couldn't be kept on this device, so it hasn't been replaced."
    if not await toasts.show_with_button(refusal, "Download and replace", kind: :error) { return }
    plan_files.download()
  }

  desk.save(other)
}

// Returns false if the plan would be lost. An unchanged example can always be had again.
fn keep(present: Plan) -> Bool {
  if Example.all.any(example => example.plan() == present) { return true }
  @store.change(it => it.add(present))
  not @store.has_failed
}
