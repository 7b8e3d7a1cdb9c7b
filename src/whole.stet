// Ink, times and the sheets' numbers and counts are all whole numbers, from 0 up.
pub type Whole = Int where it >= 0
