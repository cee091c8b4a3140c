// The screen on which the editor works through the places, one at a time.
import icons { Icon }
import ../rules/place { Place }
import ../state/copies
import ../state/desk
import ../state/screens
import ./family_tree { FamilyTree }
import ./folio { Folio }
import ./parts { Reading, hues_at }
import ./readings { LastVerdict, Readings }

// A wrist mala has this many beads. A longer queue is shown one round at a time.
const beads_in_a_round = 27

pub view Queue() {
  if desk.work.places.get(desk.current) is some(place) {
    <Question place={place}/>
  } else {
    <NothingToChoose/>
  }
}

view NothingToChoose() {
  <div class="empty">
    if desk.work.witnesses.size < 2 {
      <p>"It takes at least two copies to have something to choose between."</p>
    } else if not desk.work.breaks.is_empty() {
      <p>"The copies agree wherever they survive, so there's nothing to choose."</p>
    } else {
      <p>"The copies agree in every letter, so there's nothing to choose."</p>
    }
    <button class="primary" on.click={screens.show(:copies)}>"Add copies"</button>
  </div>
}

view Question(place: Place) {
  <div class="queue">
    <Guidance/>
    <Stepper/>
    <Folio work={desk.work} index={desk.current}/>
    <section class="question" aria-label="Readings" tabindex="-1">
      <Readings key={desk.current} index={desk.current} place={place}/>
      if desk.last_decided is some(index) and index != desk.current { <LastVerdict index={index}/> }
    </section>
    <TreeSoFar place={place}/>
  </div>
}

// It says what to do at the start and at the end, and keeps out of the way in between.
view Guidance() {
  if desk.work.decided_count() == 0 {
    <p class="guidance">
      <span>
        "These {desk.work.witnesses.size} copies differ in {desk.work.places.size.with_noun("place", "places")}. "
        "Choose a reading at each, or call it mere spelling. The readings that you reject will show which copies are kin."
      </span>
      if desk.is_sample {
        <button class="link" on.click={copies.start_afresh()}>
          "Leave this practice text for your own"
        </button>
      }
    </p>
  } else if desk.work.open_count() == 0 {
    <p class="guidance" role="status">
      <b>"Every place is decided."</b>
      <button class="primary" on.click={screens.show(:edition)}>"Read the edition"</button>
      <button on.click={screens.show(:tree)}>"See the family tree"</button>
    </p>
  }
}

view TreeSoFar(place: Place) {
  hues = hues_at(place)

  <section class="so-far" aria-label="The family tree so far">
    <h3>"The family tree so far"</h3>
    <div class="leaf">
      <FamilyTree stemma={desk.stemma} witnesses={desk.work.witnesses} hues={hues}>
        view label(witness) {
          if place.readings[witness] is some(reading) {
            <Reading place={place} reading={reading}/>
          } else {
            <em class="lost">"lost"</em>
          }
        }
      </FamilyTree>
      if desk.stemma.families.is_empty() {
        <p class="muted">
          "No families yet. Copies are drawn together when you reject a reading that they share."
        </p>
      }
    </div>
  </section>
}

view Stepper() {
  count = desk.work.places.size

  <div class="stepper">
    <h2 aria-live="polite">"Place {desk.current + 1} " <small>"of {count}"</small></h2>
    <div class="steps">
      <button
        class="ghost icon"
        aria-label="Previous place"
        disabled={desk.current == 0}
        on.click={desk.go_to(desk.current - 1)}
      >
        <Icon name={icons.chevron_left}/>
      </button>
      <button
        class="ghost icon"
        aria-label="Next place"
        disabled={desk.current == count - 1}
        on.click={desk.go_to(desk.current + 1)}
      >
        <Icon name={icons.chevron_right}/>
      </button>
    </div>
    <Beads/>
    <p class="tally">"{desk.work.decided_count()} decided, {desk.work.open_count()} open"</p>
  </div>
}

view Beads() {
  first = desk.current - desk.current % beads_in_a_round

  <div class="beads">
    for index in first..min(first + beads_in_a_round, desk.work.places.size) {
      state = desk.work.places[index].state()
      <button
        class="plain bead"
        tabindex="-1"
        data-state={state.name}
        aria-label="Place {index + 1}: {state.label}"
        data-tip="Place {index + 1}: {state.label}"
        aria-current={if index == desk.current { "step" }}
        on.click={desk.go_to(index)}
      ></button>
    }
  </div>
}
