// What the screen shows, and what each key does.
import extra/term_ui as ui
import extra/tui { Style }
import ./app { App }
import ./diagram_pane
import ./help
import ./storage { Places }
import ./text_pane

// The sentences get this share of the screen, up to a width that few sentences need.
const text_percent = 45
const max_text_columns = 60

// A flag can quote a name of any length, and mustn't crowd out the panes.
const max_flag_rows = 3

// This runs again after every key, so only a handler may change the text. Drawing a pane scrolls
// it, which comes to the same however often it's done.
pub fn show(edit app: App, places: Places) {
  // It only quits once it has found nothing unsaved, or on the key that discards the changes. A
  // student may type on without seeing a question, so that key and the next one need Ctrl.
  claim before ui.quit() {
    last App.has_unsaved_changes returned false
      or (last ui.is_pressed(key, mods, shown) returned true
        and mods.has_ctrl
        and key == :char('d')
        and shown == "discard")
  }

  // A file that has changed is only replaced on the key that says so.
  claim before App.save(_, _, may_replace) {
    if may_replace {
      last ui.is_pressed(key, mods, shown) returned true
        and mods.has_ctrl
        and key == :char('r')
        and shown == "replace"
    }
  }

  ui.intercept_keys(event => {
    app.notice = none

    // Where the text isn't being edited, term_ui would take Ctrl-Z to suspend the program.
    is_typing = app.mode is :editing and app.dialog is none
    event is :key(:char('z'), :ctrl) and not is_typing
  })

  if ui.is_pressed(:function(1), help: "help") { app.dialog = :help }
  if ui.is_pressed(:char('s'), mods: :ctrl, help: "save") {
    save_or_ask(edit app, places, quits: false)
  }

  if ui.is_pressed(:char('e'), mods: :ctrl, help: "export") { app.export(places) }
  if ui.is_pressed(:char('q'), mods: :ctrl, help: "quit")
      or ui.is_pressed(:char('c'), mods: :ctrl) {
    if app.has_unsaved_changes() { app.dialog = :quit } else { ui.quit() }
  }

  ui.with_size((columns, rows) => match app.mode {
    :editing => editor(edit app, places.name, columns)
    :viewing => viewer(edit app, rows)
  })

  status_line(app)
  ui.key_help()
  match app.dialog {
    some(:help) => help_dialog(edit app)
    some(:quit) => quit_dialog(edit app, places)
    some(:replace(quits)) => replace_dialog(edit app, places, quits)
    none => {}
  }
}

fn save_or_ask(edit app: App, places: Places, quits: Bool, may_replace: Bool = false) {
  if app.save(places, may_replace) is :file_has_changed {
    app.dialog = :replace(quits)
  } else {
    app.dialog = none
    if quits and not app.has_unsaved_changes() { ui.quit() }
  }
}

fn editor(edit app: App, file_name: Str, columns: Size) {
  if ui.is_pressed(:tab, help: "view") { app.mode = :viewing }
  ui.on_event(event => app.edit_text(event))
  ui.row(height: :fill, () => {
    text_panel(edit app, file_name, min(columns * text_percent / 100, max_text_columns))
    diagram_panel(edit app, "Diagram")
  })
}

fn viewer(edit app: App, rows: Size) {
  if ui.is_pressed(:tab, help: "edit") or ui.is_pressed(:escape) { app.mode = :editing }
  ui.on_event(event => {
    event is :key(key, :plain) and app.scroll.press(key, app.diagram.value, max(rows / 2, 1))
  })

  diagram_panel(edit app, "Diagram (the arrow keys scroll)")
}

fn text_panel(edit app: App, file_name: Str, width: Size) {
  title = if app.has_unsaved_changes() { "{file_name} (unsaved)" } else { file_name }
  ui.panel(title, width: :fixed(width), height: :fill, () => {
    ui.canvas(
      (edit frame) => text_pane.draw(edit frame, app.document, app.diagram.flags, edit app.text_top)
    )
  })
}

fn diagram_panel(edit app: App, title: Str) {
  ui.panel(title, width: :fill, height: :fill, () => {
    if app.diagram.columns.is_empty() {
      return ui.text(
        "Type a sentence, such as:\n\nclient sends hello to server, takes 3\n\nF1 shows more."
      )
    }

    selected = app.selections()
    follows = app.mode is :editing
    ui.canvas((edit frame) => {
      diagram_pane.draw(edit frame, app.diagram.value, selected, edit app.scroll, follows)
    })
  })
}

// With no notice to show, this explains the flag on the caret's line, or else the first one.
fn status_line(app: App) {
  if app.notice is some(notice) {
    return ui.text(notice.text, style: Style { color: if notice.is_error { :red } else { :green } })
  }

  flags = app.diagram.flags
  caret_line = app.document.caret_line()
  first = flags.keys().min() else return ui.label("")
  line = if flags.has(caret_line) { caret_line } else { first }
  others = if flags.size > 1 { " ({flags.size - 1} more flagged)" } else { "" }
  ui.column(height: :at_most(max_flag_rows), () => {
    ui.text("Line {line + 1}: {flags[line]}{others}", style: Style { color: :yellow })
  })
}

fn quit_dialog(edit app: App, places: Places) {
  ui.dialog("quit", "Quit", () => {
    ui.text("Save your changes to {places.name}?")
    if ui.is_pressed(:char('y'), help: "save") { save_or_ask(edit app, places, quits: true) }
    if ui.is_pressed(:char('d'), mods: :ctrl, help: "discard") { ui.quit() }
    if ui.is_pressed(:escape, help: "go back") { app.dialog = none }
    ui.key_help()
  })
}

fn replace_dialog(edit app: App, places: Places, quits: Bool) {
  ui.dialog("replace", "Save", () => {
    ui.text("Another program has written to {places.name}.\nReplace it with your text?")
    if ui.is_pressed(:char('r'), mods: :ctrl, help: "replace") {
      save_or_ask(edit app, places, quits, may_replace: true)
    }

    if ui.is_pressed(:char('n'), help: "keep both") {
      app.dialog = none
      app.fail_save(places, "another program has written to {places.name}.")
    }

    if ui.is_pressed(:escape, help: "go back") { app.dialog = none }
    ui.key_help()
  })
}

fn help_dialog(edit app: App) {
  ui.dialog("help", "What you can write", width: :fixed(76), () => {
    help.show()
    if ui.is_pressed(:escape, help: "close") or ui.is_pressed(:function(1)) { app.dialog = none }
    ui.key_help()
  })
}
