// A generic function is only proved for the types that it's given. This file gives all five calls
// each kind of place that a user would choose. To add a type, add one `prove_for_` function.

import ./moveplan {
  StepBack, Transfer, fits_held, is_held_after, plan, plan_checked, plan_skipping, undoes, way_back,
  way_back_checked,
}

// A record that owns memory.
pub data File { folder: List<Text>, name: Text, version: Int? }

// A variant whose cases have no fields.
pub type Register = rax | rdi | rsi | rdx

// A variant whose cases have fields.
pub type Location = accumulator | register(u8) | stack(Int, u8) | global(Text)

// A type that contains itself.
pub type Access = variable(Text) | field(Access, Text)

pub fn prove_for_int(input: Input<Int>) {
  claim never panics

  make_every_call(input)
}

pub fn prove_for_text(input: Input<Text>) {
  claim never panics

  make_every_call(input)
}

pub fn prove_for_str(input: Input<Str>) {
  claim never panics

  make_every_call(input)
}

pub fn prove_for_file(input: Input<File>) {
  claim never panics

  make_every_call(input)
}

pub fn prove_for_register(input: Input<Register>) {
  claim never panics

  make_every_call(input)
}

pub fn prove_for_location(input: Input<Location>) {
  claim never panics

  make_every_call(input)
}

// Only these places can be too deep to compare, which is the one panic that the five calls allow.
pub fn prove_for_access(input: Input<Access>) { make_every_call(input) }

// Any arguments at all. `start` has the places that are held before the first step, and `held` has
// those that are held when the checked way back is asked for.
pub data Input<Place> {
  batch: [Transfer<Place>],
  spare: Place,
  start: [Place],
  done: Int,
  held: [Place],
}

// Each refusal is caught, so that it doesn't keep any input from the calls that follow.
fn make_every_call<Place: Key + Copy>(input: Input<Place>) {
  Input { batch, spare, start, done, held } = input
  _ = plan(batch, spare) catch _ {}
  _ = check_and_undo(batch, spare, start, done) catch _ {}
  _ = skip_and_undo(batch, spare, start, done) catch _ {}
  _ = check_and_recover(batch, spare, start, done, held) catch _ {}
}

// The two calls fit together: the way back undoes any number of any checked plan's steps.
fn check_and_undo<Place: Key + Copy>(
  batch: [Transfer<Place>],
  spare: Place,
  start: [Place],
  done: Int,
) -> (List<Transfer<Place>>, List<StepBack<Place>>) {
  claim if succeeds { undoes(result.1, result.0[..done], start) }

  steps = plan_checked(batch, spare, start)
  (steps, way_back(steps, done))
}

// The same goes for a plan that skips.
fn skip_and_undo<Place: Key + Copy>(
  batch: [Transfer<Place>],
  spare: Place,
  start: [Place],
  done: Int,
) -> (List<Transfer<Place>>, List<StepBack<Place>>) {
  claim if succeeds { undoes(result.1, result.0[..done], start) }

  steps = plan_skipping(batch, spare, start).steps
  (steps, way_back(steps, done))
}

// The checked way back fits whatever is held, and undoes a checked plan from a count that's exact
// or one short. `finished` is how many steps were really done.
fn check_and_recover<Place: Key + Copy>(
  batch: [Transfer<Place>],
  spare: Place,
  start: [Place],
  done: Int,
  held: [Place],
) -> (List<Transfer<Place>>, List<StepBack<Place>>) {
  claim if succeeds { fits_held(result.1, held) }
  claim if succeeds {
    every finished in done..=done + 1 {
      if is_held_after(held, result.0, finished, start) {
        undoes(result.1, result.0[..finished], start)
      }
    }
  }

  steps = plan_checked(batch, spare, start)
  (steps, way_back_checked(steps, done, held))
}
