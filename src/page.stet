// The chart's page: its width, its edges, and the blocks that are stacked down it.
import markup
import ./svg { Area }

pub const width = 1200
pub const text_left = 32.0
pub const text_right = 1168.0
const card_left = 16.0

// A part of the chart, drawn as if it began at the top of the page.
pub data Block { shapes: Html, height: Int }

pub fn card_area(height: Int) -> Area {
  Area { left: card_left, top: 0.0, width: F64(width) - 2.0 * card_left, height: F64(height) }
}
