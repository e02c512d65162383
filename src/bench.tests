// Runs the view on a screen of 80 by 24, with no terminal and no files.
import extra/term_ui as ui
import extra/tui { Frame }
import ./app { App }
import ./digging_list
import ./job { Job }
import ./measures { Diameter, Feet }
import ./reading { laid_in }
import ./view

pub data Bench { app: App, session: ui.Session }

pub fn Bench.new(take job: Job) -> Bench {
  Bench { app: App.new(job), session: ui.Session.new((80, 24)) }
}

// Types the keys, and returns the text on the screen.
pub fn Bench.press(edit self, keys: Str) -> Text { @frame_after(keys).text() }

// Types the keys, and returns the row that's highlighted.
pub fn Bench.highlight_after(edit self, keys: Str) -> Text {
  ui.highlighted_text(@frame_after(keys))
}

pub fn Bench.frame_after(edit self, keys: Str) -> Frame {
  @session.send_keys(keys, uses_alt: false)
  edit app = @app
  @session.render((edit provider) => with ui.View = edit provider { view.show(edit app) })
}

pub fn Bench.list(self) -> Text { digging_list.text(@app.plan.value) }

pub fn Bench.laid(self, name: Str) -> (Diameter, Feet, Feet)? { laid_in(@app.plan.value, name) }

// Each pipe that has a chosen size, as its name and that size.
pub fn Bench.choices(self) -> List<Text> {
  @app.plan.junctions().filter_map(each => "{each.name} {try each.chosen_size()}").sorted()
}

// Whether a line of the screen has these words, however they're spaced.
pub fn shows(screen: Str, expected: Str) -> Bool {
  screen.lines().any(line => as_one_line(line).contains(expected))
}

// The screen's words in order, wherever its lines break.
pub fn as_one_line(screen: Str) -> Text { screen.words().list().join(" ") }
