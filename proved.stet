// A generic function is only proved for the types that it's given. These calls have the package's
// claims proved for the kinds of place that a user would choose. demo/main.stet adds Str for the
// calls that it makes, and for `plan` a variant without fields.

import ./moveplan {
  StepBack, Transfer, fits_held, is_held_after, plan, plan_checked, plan_skipping, undoes, way_back,
  way_back_checked,
}

// A record that owns memory.
pub data File { folder: List<Text>, name: Text, version: Int? }

// A variant whose cases have fields.
pub type Location = accumulator | register(u8) | stack(Int, u8) | global(Text)

// A type that contains itself. It's the only one here whose places can be too deep to compare, and
// so the only one whose plan may panic.
pub type Access = variable(Text) | field(Access, Text)

pub fn plan_numbers(batch: [Transfer<Int>], spare: Int) -> List<Transfer<Int>> {
  claim never panics

  plan(batch, spare)
}

pub fn plan_names(batch: [Transfer<Text>], spare: Text) -> List<Transfer<Text>> {
  claim never panics

  plan(batch, spare)
}

pub fn plan_files(batch: [Transfer<File>], spare: File) -> List<Transfer<File>> {
  claim never panics

  plan(batch, spare)
}

pub fn plan_locations(batch: [Transfer<Location>], spare: Location) -> List<Transfer<Location>> {
  claim never panics

  plan(batch, spare)
}

pub fn plan_accesses(batch: [Transfer<Access>], spare: Access) -> List<Transfer<Access>> {
  plan(batch, spare)
}

// The two calls fit together: the way back undoes any number of any checked plan's steps.
fn check_and_undo<Place: Key + Copy>(
  batch: [Transfer<Place>],
  spare: Place,
  held: [Place],
  done: Int,
) -> (List<Transfer<Place>>, List<StepBack<Place>>) {
  claim if succeeds { undoes(result.1, result.0[..done], held) }

  steps = plan_checked(batch, spare, held)
  (steps, way_back(steps, done))
}

// The same goes for a plan that skips.
fn skip_and_undo<Place: Key + Copy>(
  batch: [Transfer<Place>],
  spare: Place,
  held: [Place],
  done: Int,
) -> (List<Transfer<Place>>, List<StepBack<Place>>) {
  claim if succeeds { undoes(result.1, result.0[..done], held) }

  steps = plan_skipping(batch, spare, held).steps
  (steps, way_back(steps, done))
}

// The checked way back fits whatever is held, and undoes a checked plan from a count that's exact
// or one short. `finished` is how many steps were really done.
fn check_and_recover<Place: Key + Copy>(
  batch: [Transfer<Place>],
  spare: Place,
  start: [Place],
  done: Int,
  held: [Place],
) -> (List<Transfer<Place>>, List<StepBack<Place>>) {
  claim if succeeds { fits_held(result.1, held) }
  claim if succeeds {
    every finished in done..=done + 1 {
      if is_held_after(held, result.0, finished, start) {
        undoes(result.1, result.0[..finished], start)
      }
    }
  }

  steps = plan_checked(batch, spare, start)
  (steps, way_back_checked(steps, done, held))
}

pub fn undo_numbers(batch: [Transfer<Int>], spare: Int, held: [Int], done: Int) {
  claim never panics

  _ = check_and_undo(batch, spare, held, done)
}

pub fn undo_names(batch: [Transfer<Text>], spare: Text, held: [Text], done: Int) {
  claim never panics

  _ = check_and_undo(batch, spare, held, done)
}

pub fn undo_files(batch: [Transfer<File>], spare: File, held: [File], done: Int) {
  claim never panics

  _ = check_and_undo(batch, spare, held, done)
}

pub fn undo_locations(batch: [Transfer<Location>], spare: Location, held: [Location], done: Int) {
  claim never panics

  _ = check_and_undo(batch, spare, held, done)
}

pub fn undo_accesses(batch: [Transfer<Access>], spare: Access, held: [Access], done: Int) {
  _ = check_and_undo(batch, spare, held, done)
}

pub fn skip_numbers(batch: [Transfer<Int>], spare: Int, held: [Int], done: Int) {
  claim never panics

  _ = skip_and_undo(batch, spare, held, done)
}

pub fn skip_names(batch: [Transfer<Text>], spare: Text, held: [Text], done: Int) {
  claim never panics

  _ = skip_and_undo(batch, spare, held, done)
}

pub fn skip_files(batch: [Transfer<File>], spare: File, held: [File], done: Int) {
  claim never panics

  _ = skip_and_undo(batch, spare, held, done)
}

pub fn skip_locations(batch: [Transfer<Location>], spare: Location, held: [Location], done: Int) {
  claim never panics

  _ = skip_and_undo(batch, spare, held, done)
}

pub fn skip_accesses(batch: [Transfer<Access>], spare: Access, held: [Access], done: Int) {
  _ = skip_and_undo(batch, spare, held, done)
}

pub fn recover_numbers(batch: [Transfer<Int>], spare: Int, start: [Int], done: Int, held: [Int]) {
  claim never panics

  _ = check_and_recover(batch, spare, start, done, held)
}

pub fn recover_names(batch: [Transfer<Text>], spare: Text, start: [Text], done: Int, held: [Text]) {
  claim never panics

  _ = check_and_recover(batch, spare, start, done, held)
}

pub fn recover_borrowed_names(
  batch: [Transfer<Str>],
  spare: Str,
  start: [Str],
  done: Int,
  held: [Str],
) {
  claim never panics

  _ = check_and_recover(batch, spare, start, done, held)
}

pub fn recover_files(batch: [Transfer<File>], spare: File, start: [File], done: Int, held: [File]) {
  claim never panics

  _ = check_and_recover(batch, spare, start, done, held)
}

pub fn recover_locations(
  batch: [Transfer<Location>],
  spare: Location,
  start: [Location],
  done: Int,
  held: [Location],
) {
  claim never panics

  _ = check_and_recover(batch, spare, start, done, held)
}

pub fn recover_accesses(
  batch: [Transfer<Access>],
  spare: Access,
  start: [Access],
  done: Int,
  held: [Access],
) {
  _ = check_and_recover(batch, spare, start, done, held)
}
