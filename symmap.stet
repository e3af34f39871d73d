// A map that treats rotated, reflected or otherwise transformed keys as one entry, and returns the
// stored value turned to match the way that it was asked for.

pub module

import ./group as groups

pub type Group<T: Key + Copy + Owned> = groups.Group<T>
pub type GroupError<T> = groups.GroupError<T>
