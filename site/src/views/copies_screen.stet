// The copies that are being compared, and the ways to begin another text.
import icons { Icon }
import uploads
import ../rules/revision { transcripts_of }
import ../rules/samples { Sample }
import ../rules/work { Transcript }
import ../state/copies
import ../state/desk
import ../text/syllables { has_tibetan, letters_of }
import ./copy_form { CopyForm, loss_hint }
import ./parts { AskBeforeLeaving, Words }

type Form = closed | adding | correcting(Transcript)

pub view CopiesScreen() {
  var form = Form.closed
  live transcripts = transcripts_of(desk.work)

  tibetan_count = @transcripts.count(it => has_tibetan(it.text))

  <div class="desk">
    <section class="stack">
      <Title/>
      if 0 < tibetan_count < @transcripts.size {
        <p class="alert warning">
          "Some copies are in Tibetan script and some aren't, so they'll differ everywhere. Type them all in one script."
        </p>
      }
      <ul tabindex="-1">
        for transcript in @transcripts key transcript.witness.siglum {
          <CopyCard transcript={transcript} on.correct={@form = :correcting(transcript)}/>
        }
      </ul>
      <uploads.DropZone class="adding" on.files={copies.add_files(value)}>
        <p>"Drop a text file here for each copy, in Tibetan script or in Wylie."</p>
        <p class="muted">{loss_hint}</p>
        <div class="row">
          <button class="primary" on.click={@form = :adding}>
            <Icon name={icons.plus}/>"Type or paste a copy"
          </button>
          <uploads.FileButton accept=".txt,text/plain" on.files={copies.add_files(value)}>
            "Add text files"
          </uploads.FileButton>
        </div>
      </uploads.DropZone>
    </section>
    <OtherTexts/>
  </div>
  match @form {
    :closed => {}
    :adding => <CopyForm original={none} on.close={@form = :closed}/>
    :correcting(original) => <CopyForm original={original} on.close={@form = :closed}/>
  }
}

view Title() {
  var draft: Text? = none

  if @draft is not none { <AskBeforeLeaving/> }
  <label>
    "Title"
    <input
      value={@draft else desk.work.title}
      on.input={@draft = value}
      on.change={
        desk.retitle(value)
        @draft = none
      }
      on.blur={@draft = none}
    />
  </label>
}

view CopyCard(transcript: Transcript, on.correct) {
  witness = transcript.witness
  count = letters_of(transcript.text).size

  <li class="leaf">
    <b class="letter">{witness.siglum}</b>
    <div class="about">
      <h3>"{witness.name} " <small>{count.with_noun("syllable", "syllables")}</small></h3>
      <p><Words text={transcript.text.first_chars(160)}/></p>
    </div>
    <button
      class="ghost icon"
      aria-label="Correct copy {witness.siglum}"
      data-tip="Correct or rename"
      on.click={on.correct()}
    >
      <Icon name={icons.pencil}/>
    </button>
    <button
      class="ghost icon"
      aria-label="Remove copy {witness.siglum}"
      data-tip="Remove"
      on.click={copies.remove_copy(witness)}
    >
      <Icon name={icons.trash}/>
    </button>
  </li>
}

view OtherTexts() {
  <aside class="stack">
    <h2>"Another text"</h2>
    <p class="muted">
      "Your work is kept in this browser, and goes nowhere else. A downloaded edition can be opened again here, with all its copies and verdicts."
    </p>
    <button on.click={copies.start_afresh()}>"Begin a new text"</button>
    <uploads.FileButton
      accept=".txt,text/plain"
      multiple={false}
      on.files={for file in value { copies.open_edition(file) }}
    >
      "Open an edition"
    </uploads.FileButton>
    <h2>"Practice"</h2>
    <p class="muted">
      "These are abridged from real scriptures, but their copies and slips are made up."
    </p>
    for sample in Sample.all {
      <button on.click={copies.open_sample(sample)}>{sample.title}</button>
    }
  </aside>
}
