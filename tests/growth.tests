// Checks that each call's work grows in line with its input. The work is counted and not timed, so
// the speed of the machine makes no difference. The scripts in test/ limit real time and memory.

import moveplan {
  Kind, Mismatches, Problems, Transfer, plan, plan_checked, plan_skipping, way_back,
  way_back_checked,
}
import runtime
import ./batches { sources }

const spare = -1

type Shape = one_cycle | swaps | branching_cycle | chain | tree | one_source | separate

// Where the value that's going to a place comes from, when `size` places are written.
fn Shape.source(self, to: Int, size: Int) -> Int {
  match self {
    :one_cycle => (to + 1) % size
    :swaps => to ^ 1
    :branching_cycle => (to + 1) % (size / 2)
    :chain => to + 1
    :tree => to / 2
    :one_source => size
    :separate => size + to
  }
}

fn Shape.batch(self, kind: Kind, size: Int) -> List<Transfer<Int>> {
  List.filled_by(size, to => Transfer<Int> { kind, from: @source(to, size), to })
}

fn work_so_far() -> Int {
  runtime.read(:test_steps) else panic("tests count their steps")
}

// The work of just this call, without that of making its input.
fn work_of<Answer, E>(call: fn() -> Answer fails E) -> Int {
  before = work_so_far()
  _ = call()
  work_so_far() - before
}

// Eight times the batch is 8 times the work if that's linear, and up to 64 if it's quadratic.
fn expect_linear_work(work_for_size: fn(Int) -> Int) {
  small = work_for_size(250)
  large = work_for_size(2000)
  expect 250 <= small and large <= 9 * small
}

fn work_to_plan(batch: [Transfer<Int>]) -> Int { work_of(() => plan(batch, spare)) }

test "planning takes linear work for a batch of any shape, in either order" {
  shape = each(Shape.all)
  kind = each(Kind.all)
  expect_linear_work(size => work_to_plan(shape.batch(kind, size)))
  expect_linear_work(size => work_to_plan(shape.batch(kind, size).reversed()))
}

test "repeated transfers take linear work" {
  shape = each(Shape.all)
  expect_linear_work(size => work_to_plan(shape.batch(:copy, size) + shape.batch(:move, size)))
}

test "a clash at the end of a batch is found with linear work" {
  expect_linear_work(size => {
    batch = Shape.chain.batch(:move, size) + [Transfer.move(0, size - 1)]
    work_of(() => { expect plan(batch, spare) fails :same_destination(_, _) })
  })
}

test "checking takes linear work for a batch of any shape" {
  shape = each(Shape.all)
  expect_linear_work(size => {
    batch = shape.batch(:move, size)
    held = sources(batch)
    work_of(() => plan_checked(batch, spare, held))
  })
}

test "a missing source and a lost value at every transfer take linear work" {
  expect_linear_work(size => {
    batch = Shape.separate.batch(:move, size)
    repeated = batch + batch
    held = batch.map(transfer => transfer.to)
    work_of(() => { expect plan_checked(repeated, spare, held) fails Problems(_) })
  })
}

test "the way back takes linear work for a batch of any shape" {
  shape = each(Shape.all)
  kind = each(Kind.all)
  expect_linear_work(size => {
    batch = shape.batch(kind, size)
    steps = plan_checked(batch, spare, sources(batch))
    work_of(() => way_back(steps, steps.size))
  })
}

// With the places as they started, a count of 0 is accepted. With none held, any count is refused.
test "the checked way back takes linear work for a batch of any shape, even if it's refused" {
  shape = each(Shape.all)
  kind = each(Kind.all)
  expect_linear_work(size => {
    batch = shape.batch(kind, size)
    held = sources(batch)
    steps = plan_checked(batch, spare, held)
    work_of(() => {
      _ = way_back_checked(steps, 0, held)
      expect way_back_checked(steps, steps.size - 1, []) fails Mismatches(_)
    })
  })
}

fn work_to_skip(batch: [Transfer<Int>]) -> Int {
  held = sources(batch) + batch.map(transfer => transfer.to)
  work_of(() => plan_skipping(batch, spare, held))
}

// Every place is held, so a skip spreads through the whole of a chain or a tree.
test "skipping takes linear work for a batch of any shape, in either order" {
  shape = each(Shape.all)
  expect_linear_work(size => work_to_skip(shape.batch(:move, size)))
  expect_linear_work(size => work_to_skip(shape.batch(:move, size).reversed()))
}
