// A generic function is only proved for the types that it's given. These calls have the package's
// claims proved for the kinds of place that a user would choose. demo/main.stet adds Str, and for
// `plan` a variant without fields.

import ./moveplan { Transfer, plan, plan_checked }

// A record that owns memory.
pub data File { folder: List<Text>, name: Text, version: Int? }

// A variant whose cases have fields.
pub type Location = accumulator | register(u8) | stack(Int, u8) | global(Text)

// A type that contains itself. It's the only one here whose places can be too deep to compare, and
// so the only one whose plan may panic.
pub type Access = variable(Text) | field(Access, Text)

pub fn plan_numbers(batch: [Transfer<Int>], spare: Int) -> List<Transfer<Int>> {
  claim never panics

  plan(batch, spare)
}

pub fn plan_names(batch: [Transfer<Text>], spare: Text) -> List<Transfer<Text>> {
  claim never panics

  plan(batch, spare)
}

pub fn plan_files(batch: [Transfer<File>], spare: File) -> List<Transfer<File>> {
  claim never panics

  plan(batch, spare)
}

pub fn plan_locations(batch: [Transfer<Location>], spare: Location) -> List<Transfer<Location>> {
  claim never panics

  plan(batch, spare)
}

pub fn plan_accesses(batch: [Transfer<Access>], spare: Access) -> List<Transfer<Access>> {
  plan(batch, spare)
}

pub fn check_numbers(batch: [Transfer<Int>], spare: Int, held: [Int]) -> List<Transfer<Int>> {
  claim never panics

  plan_checked(batch, spare, held)
}

pub fn check_names(batch: [Transfer<Text>], spare: Text, held: [Text]) -> List<Transfer<Text>> {
  claim never panics

  plan_checked(batch, spare, held)
}

pub fn check_files(batch: [Transfer<File>], spare: File, held: [File]) -> List<Transfer<File>> {
  claim never panics

  plan_checked(batch, spare, held)
}

pub fn check_locations(
  batch: [Transfer<Location>],
  spare: Location,
  held: [Location],
) -> List<Transfer<Location>> {
  claim never panics

  plan_checked(batch, spare, held)
}

pub fn check_accesses(
  batch: [Transfer<Access>],
  spare: Access,
  held: [Access],
) -> List<Transfer<Access>> {
  plan_checked(batch, spare, held)
}
