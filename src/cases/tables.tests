// Conversion tables that several cases share.

pub const number_rows = `
  number -> double 0
  number -> int 2 lossy 0.5
  `

pub const scalar_rows = `
  boolean <-> bool 0
  number <-> double 0
  number -> int 2 lossy 0.5
  string <-> String 0
  `
