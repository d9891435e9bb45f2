// Where things are in a small show after `init` and two edits, which is where most tests begin.
pub const newer_header = 0  // A, with generation 3
pub const older_header = 1  // B, with generation 2
pub const free_data = 2     // nothing leads to `init`'s pages any more
pub const free_table = 3
pub const older_data = 4
pub const older_table = 5
pub const newer_data = 6
pub const newer_table = 7
pub const page_count = 8
