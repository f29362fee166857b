// The three axes of a right-handed space.

pub type Axis = x | y | z
