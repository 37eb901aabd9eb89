// Where each part of the board goes. A part places its own contents from there.

// The whole board is drawn at this size, in the middle of the terminal.
pub const board_columns = 80
pub const board_rows = 24

pub const title_row = 0

// The upper half has the chart, and the panel to its right.
pub const upper_row = title_row + 1
pub const panel_column = 42

// The lower half has the cards, the slip or a last page. Each begins with a heading on this row.
pub const lower_row = 12

pub const prompt_row = board_rows - 2
pub const keys_row = board_rows - 1
