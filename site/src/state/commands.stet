// The keyboard's shortcuts.
import widgets/shortcuts { Command, Keys }
import ../rules/place { Verdict }
import ./desk
import ./screens

pub type Action =
  | choose(Text)
  | spell(Text)
  | set_spelling(Bool)
  | previous
  | next
  | next_open
  | undo
  | redo
  | help

pub var shows_help = false

// S makes the next number call the place mere spelling. It isn't the start of a two-key shortcut,
// since those lapse after a moment, and the number alone would reject the other readings.
pub var is_spelling = false

var listener = shortcuts.Listener()

pub live commands = queue_commands() + [
  Command { id: Action.undo, label: "Undo", keys: "mod+z" },
  Command { id: Action.redo, label: "Redo", keys: "mod+shift+z" },
  Command { id: Action.help, label: "Help", keys: "?" },
]

task forget_spelling {
  restart on desk.current, desk.work.open_count()

  @is_spelling = false
}

pub fn press(event: KeyEvent) {
  action = @listener.press(event, @commands) else return

  // A key that's held down would decide place after place, unseen.
  if event.repeat and action is :choose(_) | :spell(_) { return }
  run(action)
}

pub fn set_help(is_shown: Bool) { @shows_help = is_shown }

fn run(action: Action) {
  claim before desk.decide(verdict) {
    (action == :choose(verdict.printed) or action == :spell(verdict.printed))
      and verdict.joins.is_empty()
  }

  match action {
    :choose(printed) => desk.decide(Verdict { printed })
    :spell(printed) => desk.decide(desk.work.places[desk.current].as_spelling(printed))
    :set_spelling(is_on) => @is_spelling = is_on
    :previous => desk.go_to(desk.current - 1)
    :next => desk.go_to(desk.current + 1)
    :next_open => desk.go_to(desk.work.next_open(desk.current) else desk.current)
    :undo => desk.go_back()
    :redo => desk.go_forward()
    :help => @shows_help = true
  }
}

fn queue_commands() -> List<Command<Action>> {
  if screens.screen != :queue { return [] }
  place = desk.work.places.get(desk.current) else return []
  var found = List<Command<Action>>()
  if place.verdict is none {
    for i, reading in place.distinct_readings().first_items(9) {
      if @is_spelling {
        found.push(command(:spell(reading), "Mere spelling: print reading {i + 1}", "{i + 1}"))
      } else {
        found.push(command(:choose(reading), "Choose reading {i + 1}", "{i + 1}"))
      }
    }

    for keys in ["s", "shift+s"] {
      found.push(command(:set_spelling(true), "Mere spelling, and then a number", keys))
    }

    if @is_spelling {
      found.push(command(:set_spelling(false), "Not mere spelling", "escape"))
    }
  }

  found.push(command(:previous, "Previous place", "left"))
  found.push(command(:next, "Next place", "right"))
  found.push(command(:next_open, "Next open place", "n"))
  found
}

fn command(id: Action, label: Str, keys: Str) -> Command<Action> {
  Command { id, label, keys: Keys.of(keys) else panic("{keys} isn't a shortcut") }
}
