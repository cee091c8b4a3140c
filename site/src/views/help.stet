import widgets/dialog
import widgets/shortcuts
import ../state/commands

pub view Help() {
  <dialog.Dialog aria-label="Help" on.close={commands.set_help(false)}>
    <div class="stack">
      <h2>"How it works"</h2>
      <p>
        "At each place where the copies differ, " <b>"choose"</b>
        " the reading that the edition should print, which rejects the others. If they're only "
        "different ways to write one word, press "
        <b>"Mere spelling"</b>
        " beside the form that you want. If those spellings recur, the page offers to settle the other "
        "places in the same way."
      </p>
      <p>
        "Scribes seldom make the same slip by chance, so copies that share a rejected reading "
        "probably had it from one source. The family tree is made of that evidence alone. Spelling, "
        "spacing and punctuation never count."
      </p>
      <p>
        "If two rejected readings are one slip spelled in two ways, " <b>"join"</b>
        " one as a spelling of the other, and they count together. "
        "Omissions count together only if the copies lack just the same stretch."
      </p>
      <p>
        "A copy is " <b>"lost"</b>
        " wherever its typist wrote [...]. It has no reading there, and what the others share there is "
        "listed apart from the tree."
      </p>
      <p>
        "The page never chooses for you. Four copies of one faulty source are worth no more than "
        "that source, so counting copies settles nothing."
      </p>
      <h3>"Keys"</h3>
      <p>
        "At an open place, a reading's number chooses it. Press S first to call the place mere spelling."
      </p>
      <shortcuts.Sheet commands={commands.commands}/>
      <button on.click={commands.set_help(false)}>"Close"</button>
    </div>
  </dialog.Dialog>
}
