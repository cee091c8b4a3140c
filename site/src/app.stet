import icons { Icon }
import site
import widgets/dialog
import widgets/tabs
import widgets/toasts
import widgets/tooltips
import ./state/commands
import ./state/desk
import ./state/screens { Screen }
import ./state/script { Script }
import ./views/copies_screen { CopiesScreen }
import ./views/edition_screen { EditionScreen }
import ./views/help { Help }
import ./views/places_screen { PlacesScreen }
import ./views/queue { Queue }
import ./views/tree_screen { TreeScreen }

const config = site.Config { base: "./" }

view Page() {
  <div class="app" on.keydown={commands.press(event)}>
    <header class="masthead" id="top">
      <hgroup>
        <p>"Choose Among the Readings"</p>
        <h1>{desk.work.title}</h1>
      </hgroup>
      <tabs.Tabs
        id="screens"
        aria-label="Screens"
        items={Screen.all}
        selected={screens.screen}
        on.select={screens.show(value)}
      >
        view label(screen) { {screen.label} }
      </tabs.Tabs>
      <Tools/>
    </header>
    <main>
      <StorageTrouble/>
      <tabs.Panel id="screens">
        match screens.screen {
          :queue => <Queue/>
          :places => <PlacesScreen/>
          :tree => <TreeScreen/>
          :edition => <EditionScreen/>
          :copies => <CopiesScreen/>
        }
      </tabs.Panel>
    </main>
    if commands.shows_help { <Help/> }
    <dialog.ConfirmDialog/>
    <toasts.ToastList/>
    <tooltips.Tooltips/>
  </div>
}

view StorageTrouble() {
  if desk.has_save_failed {
    <p class="alert danger" role="alert">
      "This browser couldn't save your latest changes. Download the edition before you close the page."
    </p>
  } else if desk.is_unreadable {
    <p class="alert warning" role="alert">
      "The work that was saved in this browser can't be read, so this is the practice text. If you downloaded your edition, open it under Copies."
    </p>
  }
}

view Tools() {
  <div class="tools">
    if desk.work.has_tibetan() { <ScriptSwitch/> }
    <button
      class="ghost icon"
      aria-label="Undo"
      data-tip="Undo"
      disabled={not desk.can_undo}
      on.click={desk.go_back()}
    >
      <Icon name={icons.undo_2}/>
    </button>
    <button
      class="ghost icon"
      aria-label="Redo"
      data-tip="Redo"
      disabled={not desk.can_redo}
      on.click={desk.go_forward()}
    >
      <Icon name={icons.redo_2}/>
    </button>
    <button class="ghost icon" aria-label="Help" data-tip="Help" on.click={commands.set_help(true)}>
      <Icon name={icons.circle_question_mark}/>
    </button>
  </div>
}

view ScriptSwitch() {
  <div class="segmented" role="group" aria-label="Script">
    for choice in Script.all {
      <button aria-pressed={script.script == choice} on.click={script.choose(choice)}>
        {choice.label}
      </button>
    }
  </div>
}
