// The editor, with what only matters to the screen: how far it's scrolled, and what covers it.
import ./app { App }
import ./comparison { Comparison }
import ./drawing { Corner }
import ./hold { Hold }
import ./walkthrough { Circle }

pub type Cover = nothing | help | comparison(Comparison) | waits(Circle)

pub data Screen {
  app: App,
  corner: Corner = Corner {},
  cover: Cover = :nothing,
  // This is none while no mouse button is down.
  hold: Hold? = none,
  // This stays on the screen for as long as the chart can't be saved.
  save_warning: Text = "",
}

// Covers the editor with the selected race's other ordering, or the selected circle's waits.
pub fn Screen.view_finding(edit self) {
  match @app.finding() {
    some(:race(_, pair)) => @cover = :comparison(Comparison.of(@app.sheet, pair))
    some(:circle(circle)) => @cover = :waits(circle)
    some(:jumped_queue(_)) | some(:broken_call(_)) | none => {
      @cover = :nothing
      @app.tell("Only a race has another ordering. Select one with Tab.")
    }
  }
}

// The page may now be scrolled past the whole chart, so it looks for the cursor from the top.
pub fn Screen.close_up(edit self) {
  if @app.close_up() { @corner.row = 0 }
}
