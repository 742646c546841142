// Runs the view with no terminal, for the tests of the screen.
import extra/term_ui as ui
import extra/tui { Frame }
import ./app { App }
import ./storage { Places }
import ./view

pub data Tester { app: App, session: ui.Session }

pub fn Tester.new(text: Str?, size: (Int, Int) = (80, 24)) -> Tester {
  Tester { app: App.new(text), session: ui.Session.new(size) }
}

pub fn Tester.press(edit self, keys: Str, path: Path = "a.ladder") -> Frame {
  places = Places { name: "a.ladder", text: path, drawing: "a.txt" }
  @session.send_keys(keys)
  @session.render((edit provider) => with ui.View = edit provider { view.show(edit @app, places) })
}

// Three lines for a test to start from.
pub const exchange = "client sends hello to server, takes 2\nserver replies\nreply is lost"
