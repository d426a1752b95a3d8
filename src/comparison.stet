// Shows a race's alternative, beside the chart as drawn if there's room for both. A Comparison is
// the two panes, and how far they're scrolled.
import extra/term_ui as ui
import ./alternative { Alternative }
import ./drawing { Corner, Highlight, Mark, Picture, header_height }
import ./findings { Pair }
import ./outline { arrival_of }
import ./page
import ./sheet { Sheet }
import ./wording

// `corner` is none until the pane's size is known.
type Pane { title: Text, picture: Frozen<Picture>, pair: Pair, corner: Corner? = none }

pub type Comparison { as_drawn: Pane, alternative: Pane }

pub fn Comparison.of(sheet: Sheet, race: Pair) -> Comparison {
  other = Alternative.of(sheet, race)
  Comparison {
    as_drawn: Pane { title: "As drawn", picture: Frozen.of(sheet.picture), pair: race },
    alternative: Pane {
      title: wording.alternative_title(sheet, race),
      picture: Frozen.of(other.picture),
      pair: other.swapped,
    },
  }
}

const cells_per_column = 8

pub fn Comparison.scroll(edit self, columns: Int, rows: Int) {
  @as_drawn.scroll(columns * cells_per_column, rows)
  @alternative.scroll(columns * cells_per_column, rows)
}

fn Pane.scroll(edit self, cells: Int, rows: Int) {
  @corner = @corner.map(corner => Corner { x: corner.x + cells, row: corner.row + rows })
}

// The panes go side by side if they're narrow enough, or else one above the other if they're short
// enough. Otherwise only the other ordering is shown.
pub fn Comparison.show(edit self) {
  ui.with_size((width, height) => {
    (first, second) = (@as_drawn.size(), @alternative.size())
    if 2 * max(first.0, second.0) <= width {
      ui.row(height: :fill, () => @show_both())
    } else if 2 * max(first.1, second.1) <= height {
      @show_both()
    } else {
      @alternative.show()
    }
  })
}

fn Comparison.show_both(edit self) {
  @as_drawn.show()
  @alternative.show()
}

// The width and height that the pane needs, with its border.
fn Pane.size(self) -> (Int, Int) {
  (@picture.layout.width + 2, header_height + @picture.chart.height() + 2)
}

fn Pane.show(edit self) {
  ui.panel(@title, width: :fill, height: :fill, () => ui.with_size((width, height) => {
    arrivals = [arrival_of(@pair.second), arrival_of(@pair.first)]
    wanted = @corner else page.scrolled_over(@picture, Corner {}, arrivals, (width, height))
    corner = Corner {
      x: wanted.x.clamp(0, max(@picture.layout.width - width, 0)),
      row: wanted.row.clamp(0, max(@picture.chart.height() + header_height - height, 0)),
    }

    @corner = corner
    highlight = Highlight { messages: [@pair.first, @pair.second], color: Mark.racing.color }
    ui.canvas((edit frame) => page.paint_picture(edit frame, @picture, corner, highlight))
  }))
}
