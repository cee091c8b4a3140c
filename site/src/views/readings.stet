// The readings at one place, with the buttons that give a verdict.
import ../rules/place { Place, Standing, Verdict }
import ../rules/recurring { offer_at }
import ../rules/work { sigla_are }
import ../state/commands
import ../state/desk
import ../state/script
import ../text/syllables { has_tibetan, wording }
import ../text/wylie { to_wylie }
import ./advice { advice }
import ./parts { AskBeforeLeaving, Reading, Sigla, Words, hue, legible }

pub view Readings(index: Int, place: Place) {
  <div class="readings">
    <h3 aria-live="polite">{prompt(place)}</h3>
    <ol>
      for i, reading in place.distinct_readings() key reading {
        <Candidate index={index} place={place} reading={reading} number={i + 1}/>
      }
    </ol>
    if not place.lost().is_empty() {
      <p class="absent">"{sigla_are(desk.work.witnesses, place.lost())} lost here."</p>
    }
    if place.is_open_punctuation() { <AllPunctuation/> }
    <SpellingOffer index={index}/>
    <div class="after">
      <Remark index={index} remark={place.remark}/>
      if place.verdict is not none {
        <button on.click={desk.reopen(index)}>"Reopen this place"</button>
      }
    </div>
  </div>
}

// It's saved when the focus leaves it, so that it's one step to undo.
view Remark(index: Int, remark: Str) {
  var draft: Text? = none

  if @draft is not none { <AskBeforeLeaving/> }
  <label>
    "Remark, for the notes"
    <textarea
      rows="1"
      value={@draft else remark}
      on.input={@draft = value}
      on.change={desk.annotate(index, value)}
      on.blur={@draft = none}
    ></textarea>
  </label>
}

view AllPunctuation() {
  live count = desk.work.places.count(place => place.is_open_punctuation())
  live has_losses =
    desk.work.places.any(place => place.readings.has(none) and place.is_open_punctuation())

  if @count < 2 { return }
  <div class="row all-punctuation">
    <span>"Or settle all {@count} such places by following one copy:"</span>
    for i, witness in desk.work.witnesses key i {
      <button
        class="small"
        aria-label="Follow the punctuation of {witness.siglum}"
        data-tip={witness.name}
        on.click={desk.follow_punctuation_of(i)}
      >
        {witness.siglum}
      </button>
    }
    if @has_losses {
      <span class="muted">"Those where it's lost stay open."</span>
    }
  </div>
}

// Offers to carry the verdict at a place to wherever its spellings recur.
view SpellingOffer(index: Int) {
  claim before desk.take_offer(at) { at == index }

  offer = offer_at(desk.work, index) else return
  label = "Settle {offer.count.with_noun("place", "places")}"

  <div class="offer">
    <span>
      "The spellings "
      for i, words in offer.spellings key words {
        if i > 0 {
          if i + 1 < offer.spellings.size { ", " } else { " and " }
        }
        <Spelling words={words}/>
      }
      " recur elsewhere. Call them mere spelling there too, and print "
      <Spelling words={offer.spellings[0]}/>
      "?"
    </span>
    <button
      class="small"
      aria-label="{label} like place {index + 1}"
      on.click={desk.take_offer(index)}
    >
      {label}
    </button>
  </div>
}

// A wording has spaces between its syllables, where Tibetan script has a tsheg.
view Spelling(words: Text) {
  "“"
  <Words text={if has_tibetan(words) { words.replace(" ", "་") } else { words }}/>
  "”"
}

fn prompt(place: Place) -> Str {
  if place.verdict is not none { return "Your verdict" }
  if commands.is_spelling {
    return "Mere spelling: press the number of the form to print, or Escape."
  }

  if place.is_only_punctuation() {
    return "Only the punctuation differs. Which should be printed?"
  }

  "Which reading should the edition print?"
}

view Candidate(index: Int, place: Place, reading: Text, number: Int) {
  claim before desk.decide(verdict) { verdict.printed == reading and verdict.joins.is_empty() }

  standing = place.standing(reading)

  <li class="candidate" data-hue={hue(place, reading)} data-standing={standing.name}>
    if standing == :undecided and number <= 9 {
      <kbd class="wide-only" aria-hidden="true">"{number}"</kbd>
    }
    <div class="what">
      <span class="reading"><Reading place={place} reading={reading}/></span>
      if script.script == :tibetan and has_tibetan(reading) {
        <span class="wylie">{to_wylie(legible(place, reading))}</span>
      }
      <Sigla witnesses={desk.work.witnesses} chosen={place.holders(reading)}/>
    </div>
    <div class="buttons">
      if standing == :undecided {
        <button
          class="choose"
          aria-label="Choose reading {number}"
          on.click={desk.decide(Verdict { printed: reading })}
        >
          "Choose"
        </button>
        if not place.is_only_punctuation() {
          <button
            aria-label="Mere spelling: print reading {number}"
            data-tip="Prints this form, and counts none of the others as a mistake"
            on.click={desk.decide(place.as_spelling(reading))}
          >
            "Mere spelling"
          </button>
        }
      } else {
        <Judgment index={index} place={place} reading={reading} number={number}/>
      }
    </div>
    if advice(desk.stemma, desk.work, index, reading) is some(words) {
      <p class="advice">{words}</p>
    }
  </li>
}

// The queue has moved on by now, so this is the editor's chance to see what they did, and amend it.
pub view LastVerdict(index: Int) {
  place = desk.work.places.get(index) else return

  if place.verdict is none { return }
  <aside class="last" aria-label="Your last verdict">
    <button class="link" on.click={desk.go_to(index)}>"Your verdict on place {index + 1}"</button>
    for i, reading in place.distinct_readings() key reading {
      <p>
        <span class="brief"><Reading place={place} reading={reading}/></span>
        <Sigla witnesses={desk.work.witnesses} chosen={place.holders(reading)}/>
        <Judgment index={index} place={place} reading={reading} number={i + 1}/>
      </p>
    }
    <SpellingOffer index={index}/>
  </aside>
}

// What the verdict made of a reading. One that isn't printed can be moved between rejected and mere
// spelling, since a place may have some of each.
view Judgment(index: Int, place: Place, reading: Text, number: Int) {
  standing = place.standing(reading)

  <span class="badge" class.primary={standing == :printed}>{label(standing)}</span>
  if place.with_spelling_toggled(reading) is not none {
    words = if standing == :rejected { "Call it spelling" } else { "Reject it" }
    <button
      class="link"
      aria-label="{words}: reading {number} of place {index + 1}"
      on.click={desk.toggle_spelling(index, reading)}
    >
      {words}
    </button>
  }
  if place.can_join(reading) {
    <Joins index={index} place={place} reading={reading} number={number}/>
  }
}

// A rejected reading can be called a spelling of another, and then the two are one slip.
view Joins(index: Int, place: Place, reading: Text, number: Int) {
  claim before desk.join(at, ours, _) { at == index and ours == reading }
  claim before desk.separate(at, ours) { at == index and ours == reading }

  others = one_of_each_wording(place)
  partners = others.filter(other => place.are_joined(reading, other))
  choices = others.filter(other => place.with_joined(reading, other) is not none)

  if not partners.is_empty() {
    <span class="joined">
      "Joined with "
      for i, other in partners key other {
        if i > 0 { ", " }
        <Reading place={place} reading={other}/>
      }
    </span>
    <button
      class="link"
      aria-label="Separate it: reading {number} of place {index + 1}"
      on.click={desk.separate(index, reading)}
    >
      "Separate it"
    </button>
  }
  if not choices.is_empty() {
    <span class="choices">
      "Join as a spelling of"
      for other in choices key other {
        name = script.shown(other).trim().first_chars(40).text()
        <button
          class="small"
          aria-label="Join to {name}: reading {number} of place {index + 1}"
          on.click={desk.join(index, reading, other)}
        >
          <span class="brief"><Reading place={place} reading={other}/></span>
        </button>
      }
    </span>
  }
}

fn one_of_each_wording(place: Place) -> List<Text> {
  var wordings = Set<Text>(), found = List<Text>()
  for reading in place.distinct_readings() {
    if wordings.add(wording(reading)) { found.push(reading) }
  }

  found
}

table label(standing: Standing) -> Str {
  :undecided => "Undecided"
  :printed   => "Printed"
  :spelling  => "Mere spelling"
  :rejected  => "Rejected"
}
