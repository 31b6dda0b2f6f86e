// A truck, and the arithmetic of its movable wall. The server decides by these functions, and the
// page uses the same ones to show what would happen.

pub const max_rows = 40
pub const max_crates_per_row = 60

// A form shows the message that follows each `where`.
pub type RowCount = Int where 1 <= it <= max_rows, "Enter from 1 to 40 rows."
pub type RowSize = Int where 1 <= it <= max_crates_per_row, "Enter from 1 to 60 crates."

pub data Truck { rows: RowCount, crates_per_row: RowSize }
