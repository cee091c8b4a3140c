import site
import widgets/tooltips
import ./state/desk
import ./state/script { Script }
import ./views/queue { Queue }

const config = site.Config { base: "./" }

view Page() {
  <div class="app">
    <header class="masthead">
      <hgroup>
        <p>"Choose Among the Readings"</p>
        <h1>{desk.work.title}</h1>
      </hgroup>
      <ScriptSwitch/>
    </header>
    <main><Queue/></main>
    <tooltips.Tooltips/>
  </div>
}

view ScriptSwitch() {
  <div class="segmented" role="group" aria-label="Script">
    for choice in Script.all {
      <button aria-pressed={script.script == choice} on.click={script.choose(choice)}>
        {choice.label}
      </button>
    }
  </div>
}
