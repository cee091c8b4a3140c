import icons { Icon }
import site
import widgets/dialog
import widgets/tabs
import widgets/toasts
import widgets/tooltips
import ./rules/edition_file
import ./rules/older_forms
import ./rules/resuming
import ./state/commands
import ./state/copies
import ./state/desk
import ./state/saved_work
import ./state/screens { Screen }
import ./state/script { Script }
import ./views/copies_screen { CopiesScreen }
import ./views/edition_screen { EditionScreen }
import ./views/help { Help }
import ./views/parts { AskBeforeLeaving }
import ./views/places_screen { PlacesScreen }
import ./views/queue { Queue }
import ./views/readings
import ./views/tree_screen { TreeScreen }

const config = site.Config { base: "./" }

// The work is saved only by these functions, whose own claims say just what each may change.
claim never uses Storage.set except [saved_work.write, script.choose]
claim never uses saved_work.write except [desk.save, desk.restore]
claim never uses desk.restore except [desk.go_back, desk.go_forward]

claim never uses desk.save except [
  desk.decide,
  desk.reopen,
  desk.toggle_spelling,
  desk.join,
  desk.separate,
  desk.follow_punctuation_of,
  desk.take_offer,
  desk.annotate,
  desk.retitle,
  desk.set_left_out,
  desk.revise,
  desk.replace_work,
]

claim never uses desk.revise except [copies.save_copy, copies.remove_copy, copies.add_copies]

// Another text arrives with every place open, or else just as its edition's file records it.
claim never uses desk.replace_work except [copies.put_on_desk]
claim before desk.replace_work(next) { next.is_all_open() or resuming.resume returned next }
claim before resuming.resume(edition) { older_forms.brought_up_to_date returned edition }
claim before older_forms.brought_up_to_date(edition) { edition_file.read returned edition }

claim before edition_file.read(text) {
  any copies.read(_) returned some(found) { found == text }
}

// Only the editor's own buttons and keys give a verdict.
claim never uses desk.decide except [readings.Candidate, commands.run]
claim never uses commands.run except [commands.press]
claim never uses desk.reopen except [readings.Readings]
claim never uses desk.toggle_spelling except [readings.Judgment]
claim never uses desk.join except [readings.Joins]
claim never uses desk.separate except [readings.Joins]
claim never uses desk.follow_punctuation_of except [readings.AllPunctuation]
claim never uses desk.take_offer except [readings.SpellingOffer]
claim never uses desk.set_left_out except [tree_screen.CopiesInTree]

view Page() {
  <div class="app" on.keydown={commands.press(event)}>
    <header class="masthead" id="top">
      <hgroup>
        <p>"Choose Among the Readings"</p>
        <h1>{desk.work.title}</h1>
      </hgroup>
      <tabs.Tabs
        id="screens"
        aria-label="Screens"
        items={Screen.all}
        selected={screens.screen}
        on.select={screens.show(value)}
      >
        view label(screen) { {screen.label} }
      </tabs.Tabs>
      <Tools/>
    </header>
    <main>
      <StorageTrouble/>
      <tabs.Panel id="screens">
        match screens.screen {
          :queue => <Queue/>
          :places => <PlacesScreen/>
          :tree => <TreeScreen/>
          :edition => <EditionScreen/>
          :copies => <CopiesScreen/>
        }
      </tabs.Panel>
    </main>
    if commands.shows_help { <Help/> }
    <dialog.ConfirmDialog/>
    <toasts.ToastList/>
    <tooltips.Tooltips/>
  </div>
}

view StorageTrouble() {
  if saved_work.has_save_failed {
    <AskBeforeLeaving/>
    <p class="alert danger" role="alert">
      if saved_work.is_stranded {
        "This tab has changes that couldn't be saved, and another tab has saved other work since, so this one can't take any more. Download this tab's edition to keep its changes. Reloading the page drops them, and shows the other tab's work."
      } else {
        "This browser couldn't save your latest changes. Download the edition before you close the page."
      }
    </p>
  } else if saved_work.is_unreadable {
    <p class="alert warning" role="alert">
      "The work that was saved in this browser can't be read, so this is the practice text. If you downloaded your edition, open it under Copies."
    </p>
  }
}

view Tools() {
  <div class="tools">
    if desk.work.has_tibetan() { <ScriptSwitch/> }
    <button
      class="ghost icon"
      aria-label="Undo"
      data-tip="Undo"
      disabled={not desk.can_undo}
      on.click={desk.go_back()}
    >
      <Icon name={icons.undo_2}/>
    </button>
    <button
      class="ghost icon"
      aria-label="Redo"
      data-tip="Redo"
      disabled={not desk.can_redo}
      on.click={desk.go_forward()}
    >
      <Icon name={icons.redo_2}/>
    </button>
    <button class="ghost icon" aria-label="Help" data-tip="Help" on.click={commands.set_help(true)}>
      <Icon name={icons.circle_question_mark}/>
    </button>
  </div>
}

view ScriptSwitch() {
  <div class="segmented" role="group" aria-label="Script">
    for choice in Script.all {
      <button aria-pressed={script.script == choice} on.click={script.choose(choice)}>
        {choice.label}
      </button>
    }
  </div>
}
