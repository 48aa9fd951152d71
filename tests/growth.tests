// Checks that the work of planning grows in line with the batch. The work is counted and not timed,
// so the speed of the machine makes no difference. test/large.stet limits real time and memory.

import moveplan {
  Kind, Mismatches, Problems, Transfer, plan, plan_checked, plan_skipping, way_back,
  way_back_checked,
}
import runtime

const spare = -1

type Shape = one_cycle | swaps | branching_cycle | chain | tree | one_source | separate

// Where the value that's going to a place comes from, when `size` places are written.
fn Shape.source(self, to: Int, size: Int) -> Int {
  match self {
    :one_cycle => (to + 1) % size
    :swaps => to ^ 1
    :branching_cycle => (to + 1) % (size / 2)
    :chain => to + 1
    :tree => to / 2
    :one_source => size
    :separate => size + to
  }
}

fn Shape.batch(self, kind: Kind, size: Int) -> List<Transfer<Int>> {
  List.filled_by(size, to => Transfer<Int> { kind, from: @source(to, size), to })
}

fn work_so_far() -> Int {
  runtime.read(:test_steps) else panic("tests count their steps")
}

fn work_to_plan(batch: [Transfer<Int>], is_refused: Bool) -> Int {
  before = work_so_far()
  if is_refused {
    expect plan(batch, spare) fails :same_destination(_, _)
  } else {
    _ = plan(batch, spare)
  }

  work_so_far() - before
}

// Eight times the batch is 8 times the work if that's linear, and up to 64 if it's quadratic.
fn expect_linear_work(work_for_size: fn(Int) -> Int) {
  small = work_for_size(250)
  large = work_for_size(2000)
  expect 250 <= small and large <= 9 * small
}

fn expect_linear(is_refused: Bool, batch_of_size: fn(Int) -> List<Transfer<Int>>) {
  expect_linear_work(size => work_to_plan(batch_of_size(size), is_refused))
}

test "planning takes linear work for a batch of any shape, in either order" {
  shape = each(Shape.all)
  kind = each(Kind.all)
  expect_linear(false, size => shape.batch(kind, size))
  expect_linear(false, size => shape.batch(kind, size).reversed())
}

test "repeated transfers take linear work" {
  shape = each(Shape.all)
  expect_linear(false, size => shape.batch(:copy, size) + shape.batch(:move, size))
}

test "a clash at the end of a batch is found with linear work" {
  expect_linear(true, size => Shape.chain.batch(:move, size) + [Transfer.move(0, size - 1)])
}

fn sources(batch: [Transfer<Int>]) -> List<Int> { batch.map(transfer => transfer.from) }

fn work_to_check(batch: [Transfer<Int>], held: [Int], is_refused: Bool) -> Int {
  before = work_so_far()
  if is_refused {
    expect plan_checked(batch, spare, held) fails Problems(_)
  } else {
    _ = plan_checked(batch, spare, held)
  }

  work_so_far() - before
}

test "checking takes linear work for a batch of any shape" {
  shape = each(Shape.all)
  expect_linear_work(size => {
    batch = shape.batch(:move, size)
    work_to_check(batch, sources(batch), false)
  })
}

test "a missing source and a lost value at every transfer take linear work" {
  expect_linear_work(size => {
    batch = Shape.separate.batch(:move, size)
    work_to_check(batch + batch, batch.map(transfer => transfer.to), true)
  })
}

test "the way back takes linear work for a batch of any shape" {
  shape = each(Shape.all)
  kind = each(Kind.all)
  expect_linear_work(size => {
    batch = shape.batch(kind, size)
    steps = plan_checked(batch, spare, sources(batch))
    before = work_so_far()
    _ = way_back(steps, steps.size)
    work_so_far() - before
  })
}

// With the places as they started, a count of 0 is accepted. With none held, any count is refused.
test "the checked way back takes linear work for a batch of any shape, even if it's refused" {
  shape = each(Shape.all)
  kind = each(Kind.all)
  expect_linear_work(size => {
    batch = shape.batch(kind, size)
    held = sources(batch)
    steps = plan_checked(batch, spare, held)
    before = work_so_far()
    _ = way_back_checked(steps, 0, held)
    expect way_back_checked(steps, steps.size - 1, []) fails Mismatches(_)
    work_so_far() - before
  })
}

fn work_to_skip(batch: [Transfer<Int>]) -> Int {
  held = sources(batch) + batch.map(transfer => transfer.to)
  before = work_so_far()
  _ = plan_skipping(batch, spare, held)
  work_so_far() - before
}

// Every place is held, so a skip spreads through the whole of a chain or a tree.
test "skipping takes linear work for a batch of any shape, in either order" {
  shape = each(Shape.all)
  expect_linear_work(size => work_to_skip(shape.batch(:move, size)))
  expect_linear_work(size => work_to_skip(shape.batch(:move, size).reversed()))
}
