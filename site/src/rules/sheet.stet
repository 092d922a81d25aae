// The size of the sheet in its own units, which don't change with the window.
pub const width = 1000.0
pub const height = 640.0
