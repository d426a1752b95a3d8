// The editor, with what only matters to the screen: how far it's scrolled, and what covers it.
import ./app { App }
import ./comparison { Comparison }
import ./drawing { Corner }

pub type Cover = nothing | help | comparison(Comparison)

pub data Screen {
  app: App,
  corner: Corner = Corner {},
  cover: Cover = :nothing,
  // This stays on the screen for as long as the chart can't be saved.
  warning: Text = "",
}

// Covers the editor with the selected race's other ordering.
pub fn Screen.compare(edit self) {
  if @app.finding() is some(:race(_, pair)) {
    @cover = :comparison(Comparison.of(@app.sheet, pair))
  } else {
    @cover = :nothing
    @app.tell("Only a race has another ordering. Select one with Tab.")
  }
}
