// Which of the page's screens is showing.
import ./desk

pub table Screen | label: Str {
  queue          | "Choose"
  places         | "Places"
  tree           | "Tree"
  edition        | "Edition"
  copies         | "Copies"
}

pub var screen = Screen.queue

pub fn show(screen: Screen) { @screen = screen }

pub fn show_place(index: Int) {
  desk.go_to(index)
  @screen = :queue
  Window.scroll_to("top")
}
