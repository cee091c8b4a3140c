// The edited text with its notes, or any one copy as it's rebuilt from them.
import browser
import icons { Icon }
import ../rules/edition { Edition, Entry, edition_of, is_edition_of, rebuilt_copy }
import ../rules/edition_file
import ../rules/leaves { Landmark, Leaf, Loss, leaves }
import ../state/desk
import ../state/screens
import ./parts { Lost, Reading, Sigla, Words }

pub view EditionScreen() {
  var siglum = ""
  live edition = edition_of(desk.work)
  live witness = @edition.witnesses.find_where(it => it.siglum == @siglum)
  live shown = leaves(@edition).filter(leaf => {
    if @witness is some(witness) { leaf.has_part_of(@edition, witness) } else { true }
  })

  <div class="edition">
    <div class="row toolbar">
      <select aria-label="Text to show" value={edit @siglum}>
        <option value="">"The edition"</option>
        for it in @edition.witnesses key it.siglum {
          <option value={it.siglum}>"{it.siglum}: {it.name}"</option>
        }
      </select>
      <p class="muted caption">{caption(@edition, @witness)}</p>
      if @witness is some(witness) {
        <button on.click={download_copy(witness)}>
          <Icon name={icons.download}/>"Download this copy"
        </button>
      } else {
        <button class="primary" on.click={download_edition()}>
          <Icon name={icons.download}/>"Download the edition"
        </button>
      }
      <button on.click={Window.print()}><Icon name={icons.printer}/>"Print"</button>
    </div>
    <p class="copies">
      for it in @edition.witnesses key it.siglum {
        <span><b>{it.siglum}</b> " {it.name}"</span> " "
      }
    </p>
    <div>
      for i, leaf in @shown key i row_height 380 {
        <Sheet edition={@edition} leaf={leaf} witness={@witness}/>
      }
    </div>
  </div>
}

fn caption(edition: Edition, witness: Int?) -> Text {
  if witness is some(shown) {
    return "Copy {edition.witnesses[shown].siglum}, rebuilt from the edition and its notes alone."
  }

  if edition.witnesses.is_empty() { return "There's no text yet. Add some under Copies." }
  open = edition.entries.count(entry => entry.printed is none)
  if open == 0 {
    "No place is open."
  } else {
    "A draft, with {open.with_noun("place", "places")} still open."
  }
}

fn download_edition() {
  claim before edition_file.write(edition) { is_edition_of(edition, old desk.work) }

  edition = edition_of(desk.work)
  Files.download(File([edition_file.write(edition)], "{edition.title} (edition).txt"))
}

fn download_copy(witness: Int) {
  Files.download(
    File([rebuilt_copy(desk.work, witness)], "{desk.work.witnesses[witness].name}.txt")
  )
}

view Sheet(edition: Edition, leaf: Leaf, witness: Int?) {
  <article class="leaf sheet">
    <p class="text">
      for i, run in leaf.runs key i {
        match run {
          :shared(text, is_lost) => if not is_lost_in(is_lost, witness) { <Words text={text}/> }
          :entry(index) => <Lemma index={index} entry={edition.entries[index]} witness={witness}/>
          :supplied(mark) => if witness is none { <Words text={mark}/> }
          :loss_begins(loss) => if witness is none {
            siglum = edition.witnesses[loss.witness].siglum
            <span class="edge" title="{siglum} is lost from here">"⌈{siglum}"</span>
          } else if witness == loss.witness {
            <Words text={loss.mark}/>
          }
          :loss_ends(lost) => if witness is none {
            siglum = edition.witnesses[lost].siglum
            <span class="edge" title="{siglum} is lost up to here">"{siglum}⌉"</span>
          }
        }
      }
    </p>
    if leaf.runs.any(run => run.has_note()) {
      <ol class="notes">
        for i, run in leaf.runs key i {
          match run {
            :entry(index) => <Note edition={edition} index={index}/>
            :loss_begins(loss) => <LossNote edition={edition} loss={loss}/>
            else => {}
          }
        }
      </ol>
    }
  </article>
}

fn is_lost_in(is_lost: [Bool], witness: Int?) -> Bool { witness is some(shown) and is_lost[shown] }

view Lemma(index: Int, entry: Entry, witness: Int?) {
  if is_lost_in(entry.is_lost, witness) { return }

  // It's a link because a line may break after a button, and strand the number.
  <a
    class="mark"
    href="#top"
    aria-label="Go to place {index + 1}"
    on.click.prevent={screens.show_place(index)}
  >
    "{index + 1}"
  </a>
  if witness is some(shown) {
    reading = entry.reading_of(shown)
    <span class="lemma" class.departs={entry.printed != reading}><Words text={reading}/></span>
  } else if entry.printed is some(printed) {
    <span class="lemma"><Words text={printed}/></span>
  } else {
    <span class="gap">"⟨open⟩"</span>
    " "
  }
}

view Note(edition: Edition, index: Int) {
  (entry, place) = (edition.entries[index], desk.work.places.get(index) else return)

  <li value={index + 1}>
    <p class="variants">
      if entry.printed is some(printed) {
        <Reading place={place} reading={printed}/>
        "] "
        <Sigla witnesses={edition.witnesses} chosen={entry.agreeing(edition.witnesses.size)}/>
      } else {
        <span class="gap">"open"</span>
        "] "
      }
      for i, variant in entry.variants key i {
        <span class="variant" class.muted={variant.standing == :spelling}>
          if i > 0 or entry.printed is not none { "· " }
          <Reading place={place} reading={variant.text}/>
          " "
          <Sigla witnesses={edition.witnesses} chosen={variant.holders}/>
          if variant.standing == :spelling { <small>"(spelling) "</small> }
          if variant.joined_with is some(first) {
            <small>
              "(joined with " <Reading place={place} reading={entry.reading_of(first)}/> ") "
            </small>
          }
        </span>
      }
      if entry.is_lost.has(true) { "· " <Lost witnesses={edition.witnesses} place={place}/> }
    </p>
    if not entry.remark.is_blank() { <p class="remark">{entry.remark}</p> }
  </li>
}

view LossNote(edition: Edition, loss: Loss) {
  <li class="loss">
    <Sigla witnesses={edition.witnesses} chosen={[loss.witness]}/>
    "is lost "
    match loss.extent {
      [first, last] => {
        "from " <Named landmark={first}/> " to " <Named landmark={last}/>
      }
      [only] => { "at " <Named landmark={only}/> }
      else => "here, where no other copy has a syllable"
    }
  </li>
}

view Named(landmark: Landmark) {
  match landmark {
    :syllable(letters) => { "“" <Words text={letters}/> "”" }
    :place(index) => "place {index + 1}"
  }
}
