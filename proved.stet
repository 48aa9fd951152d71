// A generic function is only proved for the types that it's given. These calls have the claims of
// `plan` proved for the kinds of place that a user would choose. demo/main.stet adds Str, and a
// variant without fields.

import ./moveplan { Transfer, plan }

// A record that owns memory.
pub data File { folder: List<Text>, name: Text, version: Int? }

// A variant whose cases have fields.
pub type Location = accumulator | register(u8) | stack(Int, u8) | global(Text)

pub fn plan_numbers(batch: [Transfer<Int>], spare: Int) -> List<Transfer<Int>> {
  plan(batch, spare)
}

pub fn plan_names(batch: [Transfer<Text>], spare: Text) -> List<Transfer<Text>> {
  plan(batch, spare)
}

pub fn plan_files(batch: [Transfer<File>], spare: File) -> List<Transfer<File>> {
  plan(batch, spare)
}

pub fn plan_locations(batch: [Transfer<Location>], spare: Location) -> List<Transfer<Location>> {
  plan(batch, spare)
}
