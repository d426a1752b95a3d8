// Shows a race's other ordering, beside the chart as drawn if there's room for both.
import extra/term_ui as ui
import ./drawing { Corner, Highlight, Mark, Picture, header_height }
import ./findings { Pair }
import ./outline { arrival_of }
import ./page
import ./sheet { Sheet }

// `corner` is none until the pane's size is known.
type Pane { title: Text, picture: Frozen<Picture>, pair: Pair, corner: Corner? = none }

pub type Comparison { drawn: Pane, swapped: Pane }

pub fn Comparison.of(sheet: Sheet, race: Pair) -> Comparison {
  swap = sheet.swap(race)
  Comparison {
    drawn: Pane { title: "As drawn", picture: Frozen.of(sheet.picture), pair: race },
    swapped: Pane { title: swap.title, picture: Frozen.of(swap.picture), pair: swap.pair },
  }
}

const cells_per_column = 8

pub fn Comparison.scroll(edit self, columns: Int, rows: Int) {
  @drawn.scroll(columns * cells_per_column, rows)
  @swapped.scroll(columns * cells_per_column, rows)
}

fn Pane.scroll(edit self, cells: Int, rows: Int) {
  @corner = @corner.map(corner => Corner { x: corner.x + cells, row: corner.row + rows })
}

// The panes go side by side if they're narrow enough, or else one above the other if they're short
// enough. Otherwise only the other ordering is shown.
pub fn Comparison.show(edit self) {
  ui.with_size((columns, rows) => {
    (drawn, swapped) = (@drawn.size(), @swapped.size())
    if 2 * max(drawn.0, swapped.0) <= columns {
      ui.row(height: :fill, () => @show_both())
    } else if 2 * max(drawn.1, swapped.1) <= rows {
      @show_both()
    } else {
      @swapped.show()
    }
  })
}

fn Comparison.show_both(edit self) {
  @drawn.show()
  @swapped.show()
}

// The columns and rows that the pane needs, with its border.
fn Pane.size(self) -> (Int, Int) {
  (@picture.layout.width + 2, header_height + @picture.chart.height() + 2)
}

fn Pane.show(edit self) {
  ui.panel(@title, width: :fill, height: :fill, () => ui.with_size((columns, rows) => {
    arrivals = [arrival_of(@pair.second), arrival_of(@pair.first)]
    wanted = @corner else page.scrolled_over(@picture, Corner {}, arrivals, (columns, rows))
    corner = Corner {
      x: wanted.x.clamp(0, max(@picture.layout.width - columns, 0)),
      row: wanted.row.clamp(0, max(@picture.chart.height() + header_height - rows, 0)),
    }

    @corner = corner
    highlight = Highlight { messages: [@pair.first, @pair.second], color: Mark.racing.color }
    ui.canvas((edit frame) => page.paint_picture(edit frame, @picture, corner, highlight))
  }))
}
