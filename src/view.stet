// What the screen shows.
import extra/term_ui as ui
import extra/tui { Style }
import ./app { App, Subject }
import ./drawing { Corner }
import ./keys
import ./page

// `corner` is how far the page is scrolled.
pub data Screen { app: App, corner: Corner = Corner {} }

// This runs several times for each key, so it changes the app only inside a handler.
pub fn show(edit screen: Screen) {
  ui.intercept_keys(event => {
    :key(key, :plain) = event else return false
    screen.app.notice.clear()
    keys.press(edit screen.app, key)
  })

  chart_page(edit screen)
  status_line(screen.app)
  match screen.app.mode {
    :browsing => {
      hints("space drag  p process  b kind  r rename  x remove  u undo  q quit")
      if ui.is_pressed(:char('q')) { ui.quit() }
    }
    :dragging(_, _) => hints("arrows move  space drop  b blocking or queued  esc cancel")
    :naming(subject) => name_prompt(edit screen.app, subject)
  }
}

fn chart_page(edit screen: Screen) {
  ui.with_size((columns, rows) => {
    screen.corner =
      page.scrolled_to(screen.app.sheet.picture, screen.corner, screen.app.cursor, (columns, rows))
    ui.canvas((edit frame) => page.paint(edit frame, screen.app, screen.corner))
  })
}

fn status_line(app: App) {
  ui.label(app.notice, style: Style { color: :yellow, bold: true })
}

fn name_prompt(edit app: App, subject: Subject) {
  ui.row(() => {
    ui.label(if subject is :message(_) { "Label: " } else { "Process name: " }, style: Style {
      bold: true,
    })

    if ui.text_input("name", edit app.draft, placeholder: app.default_name(subject)) {
      app.finish_naming()
    }
  })
}

fn hints(text: Str) { ui.label(text, style: Style { dim: true }) }
