// Doodle files for the tests.

pub const square = "0,0 1,0 1,1 0,1 0,0"
pub const heart: Str = embed "../doodles/heart.txt"
