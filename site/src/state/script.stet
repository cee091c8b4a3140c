// Whether Tibetan is shown in its own script or in Wylie.
import browser
import json { Json }
import storage
import widgets/toasts
import ../text/wylie { to_wylie }

pub table Script | label: Str {
  tibetan        | "Tibetan"
  wylie          | "Wylie"
}

Script is Json

live choice = storage.slot("script", Script.tibetan)

// Until the editor chooses, a device that would only draw empty boxes gets Wylie.
var first_script: Script = @choice.found else if has_tibetan_font() { :tibetan } else { :wylie }

pub live script = @choice.found else @first_script

pub fn choose(script: Script) {
  @choice.set(script)
  if script == :tibetan and not has_tibetan_font() {
    toasts.show(
      "This device seems to have no Tibetan font. Jomolhari and Noto Serif Tibetan are free.",
      kind: :warning,
    )
  }
}

pub fn shown(text: Str) -> Text {
  if @script == :wylie { to_wylie(text) } else { text }
}

// With no font, a letter and the tiny tsheg are both drawn as the same box.
fn has_tibetan_font() -> Bool {
  if not window.supports("OffscreenCanvas") { return true }
  pen = OffscreenCanvas(1, 1).get_context("2d") else return true
  pen.measure_text("ཀ").width != pen.measure_text("་").width
}
