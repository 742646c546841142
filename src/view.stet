// What the screen shows, and what each key does.
import extra/term_ui as ui
import ./app { App }
import ./text_pane

// This runs again after every key, so only a handler may change the text. Drawing a pane scrolls
// it, which comes to the same however often it's done.
pub fn show(edit app: App) {
  if ui.is_pressed(:char('q'), mods: :ctrl, help: "quit") { ui.quit() }
  ui.on_event(event => app.edit_text(event))
  ui.panel("Sentences", height: :fill, () => {
    ui.canvas((edit frame) => text_pane.draw(edit frame, app.document, edit app.text_top))
  })

  ui.key_help()
}
