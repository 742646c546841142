// The sentences and keys that F1 lists.
import extra/term_ui as ui
import extra/tui { Style }

const example_columns = 40

// Read from the top, these make one exchange.
const examples: [(Str, Str)] = [
  ("machines client, server", "sets the order of the columns"),
  ("client sends hello to server, takes 3", "takes 1 if you don't say"),
  ("server replies, after 2", "leaves 2 after hello arrives"),
  ("reply is lost", "or end its line with ', lost'"),
  ("client waits for reply, timeout 8", "counts from client's last line"),
  ("client sends ping to server, takes 2", "follows what client last heard"),
  ("meanwhile server sends news to client", "leaves with the line above"),
  ("server answers ping with pong", "replies to a named message"),
  ("server replies to client with done", "or: with done to client"),
  ("when pong arrives, client sends ...", "waits for a named message"),
  ("client times out after 5", "a timer by itself"),
  ("at 30, client sends \"a, b\" to server", "an exact time, a quoted label"),
  ("a sends x to b, retry every 6, tries 5", "resends until b's reply arrives"),
  ("copy 2 of x is lost", "'x is lost' loses the first"),
  ("every copy of x is lost", "a gives up after its last try"),
  ("x is delayed by 3", "its first copy takes 3 longer"),
  ("# a comment", "may also end a line"),
]

const keys = "Ctrl-Z undoes, and Ctrl-Y redoes. Tab shows the diagram alone."

pub fn show() {
  for (example, meaning) in examples {
    ui.row(() => {
      ui.label(example, style: Style { color: :cyan }, width: :fixed(example_columns))
      ui.label(meaning)
    })
  }

  ui.label("")
  ui.text(keys)
}
