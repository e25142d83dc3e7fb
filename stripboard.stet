// Reads a folder of breakdown sheets, and writes a stripboard file.

pub module
