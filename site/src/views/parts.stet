// Small pieces that several screens draw.
import router
import ../rules/place { Place }
import ../rules/work { Witness }
import ../state/script
import ../text/syllables { has_tibetan, wording }

// Some of the text, in the script that the editor has chosen.
pub view Words(text: Str, is_trimmed: Bool = false) {
  shown = script.shown(text)
  is_script = script.script == :tibetan and has_tibetan(text)

  <span class="words" lang={if is_script { "bo" }}>
    {if is_trimmed { shown.trim() } else { shown[..] }}
  </span>
}

pub view Reading(place: Place, reading: Str) {
  if reading.is_empty() {
    <em class="omitted">"omitted"</em>
  } else {
    <Words text={legible(place, reading)} is_trimmed={true}/>
  }
}

pub view Sigla(witnesses: [Witness], chosen: [Int]) {
  <span class="sigla">
    for witness in chosen {
      <abbr class="siglum" title={witnesses[witness].name}>{witnesses[witness].siglum}</abbr>
      " "
    }
  </span>
}

// Says which copies are lost at a place, if any are.
pub view Lost(witnesses: [Witness], place: Place) {
  if place.lost().is_empty() { return }
  <span>
    <em class="lost">"lost in"</em> " " <Sigla witnesses={witnesses} chosen={place.lost()}/>
  </span>
}

// Draw this for as long as closing or reloading the page would lose something.
pub view AskBeforeLeaving() {
  task ask { await router.ask_before_leaving("Leave without saving?") }
}

// Where two readings have the same words, their spaces and line breaks are what has to be seen.
pub fn legible(place: Place, reading: Str) -> Text {
  words = wording(reading)
  is_twin = place.surviving().any(other => other != reading and wording(other) == words)
  if not is_twin and not words.is_empty() { return reading }
  marked = reading
    .replace(" ", "␣")
    .replace("\t", "⇥")
    .replace("\r", "␍")
    .replace("\n", "↵")
    .replace("\u{feff}", "[BOM]")

  // Wylie would write a tsheg as a space.
  if script.script == :wylie { marked.replace("་", "·") } else { marked }
}

// A reading keeps its color wherever its place is drawn.
pub fn hue(place: Place, reading: Str) -> Int {
  (place.distinct_readings().find(reading) else 0) % 6 + 1
}

// A copy that's lost has no color.
pub fn hues_at(place: Place) -> List<Int?> {
  place.readings.map(it => it.map(reading => hue(place, reading)))
}
