// Keeping a plan in a file, so that each lawn can have its own.
import browser
import json
import widgets/toasts
import ./editor
import ./pitch
import ./rules/plan { Plan }

pub fn download() {
  name = if pitch.plan.title.is_blank() { "Tent plan" } else { pitch.plan.title.trim() }
  Files.download(File([json.encode(pitch.plan)], "{name}.json"))
}

pub action open(file: File) {
  queue if running

  text = await Files.read_text(file) else ""
  if Plan.from_json(text) is some(opened) {
    editor.start_over(opened)
  } else {
    toasts.show("That file isn't a plan that this page saved.", kind: :error)
  }
}
