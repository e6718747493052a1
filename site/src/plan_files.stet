// Plans as files, to keep one for another morning or hand it to another station.
import browser
import json
import widgets/toasts
import ./desk
import ./earlier_plans
import ./plan { Plan }

pub fn download() {
  title = desk.saved.title.trim()
  name = if title.is_empty() { "queue-maze" } else { title }
  Files.download(File([json.encode(desk.saved)], "{name}.json"))
}

pub action open(file: File) {
  queue if running

  text = await Files.read_text(file) else ""
  if json.try_decode<Plan>(text) is some(opened) {
    earlier_plans.replace_with(opened)
  } else {
    toasts.show("That file isn't a plan from this page, so nothing was changed.", kind: :error)
  }
}
