// The things that a band is made of.

// What people call a band, a piece or a student.
pub type Title = Text where 1 <= it.size <= 200
