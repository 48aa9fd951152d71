// Turns a batch of simultaneous renames, moves and copies into safe single steps, using one spare
// place to break cycles.

pub module
