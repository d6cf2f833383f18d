// Conversion tables that several cases share.

pub const number_rows = `
  number -> double 0
  number -> int 2 lossy 0.5
  `
