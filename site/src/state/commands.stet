// The keyboard's shortcuts.
import widgets/shortcuts { Command, Keys }
import ../rules/place { Verdict }
import ./desk
import ./screens

pub type Action = choose(Text) | spell(Text) | previous | next | next_open | undo | redo | help

pub var shows_help = false

var listener = shortcuts.Listener()

pub live commands = queue_commands() + [
  Command { id: Action.undo, label: "Undo", keys: "mod+z" },
  Command { id: Action.redo, label: "Redo", keys: "mod+shift+z" },
  Command { id: Action.help, label: "Help", keys: "?" },
]

pub fn press(event: KeyEvent) {
  action = @listener.press(event, @commands) else return

  // A key that's held down would decide place after place, unseen.
  if event.repeat and action is :choose(_) | :spell(_) { return }
  run(action)
}

pub fn set_help(is_shown: Bool) { @shows_help = is_shown }

fn run(action: Action) {
  claim before desk.decide(verdict) {
    action == :choose(verdict.printed) or action == :spell(verdict.printed)
  }

  match action {
    :choose(printed) => desk.decide(Verdict { printed })
    :spell(printed) => desk.decide(desk.work.places[desk.current].as_spelling(printed))
    :previous => desk.go_to(desk.current - 1)
    :next => desk.go_to(desk.current + 1)
    :next_open => desk.go_to(desk.work.next_open(desk.current) else desk.current)
    :undo => desk.go_back()
    :redo => desk.go_forward()
    :help => @shows_help = true
  }
}

fn queue_commands() -> List<Command<Action>> {
  if screens.screen != :queue { return [] }
  place = desk.work.places.get(desk.current) else return []
  var found = List<Command<Action>>()
  if place.verdict is none {
    for i, reading in place.distinct_readings().first_items(9) {
      found.push(command(:choose(reading), "Choose reading {i + 1}", "{i + 1}"))
      found.push(command(:spell(reading), "Mere spelling: print reading {i + 1}", "s {i + 1}"))
    }
  }

  found.push(command(:previous, "Previous place", "left"))
  found.push(command(:next, "Next place", "right"))
  found.push(command(:next_open, "Next open place", "n"))
  found
}

fn command(id: Action, label: Str, keys: Str) -> Command<Action> {
  Command { id, label, keys: Keys.of(keys) else panic("{keys} isn't a shortcut") }
}
