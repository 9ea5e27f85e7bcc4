// Doodle files for the tests.

pub const square = "0,0 1,0 1,1 0,1 0,0"
pub const crook = "0,0 0,2 1,2 2,0"  // an open stroke
pub const heart: Str = embed "../doodles/heart.txt"
