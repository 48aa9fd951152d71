// Plans over a user's own types of place. Only whether two places are equal should matter, so the
// answer has to be the one for numbered places, which the tests against slow models check.

import moveplan {
  Clash, Mismatches, Problems, StepBack, Transfer, plan, plan_checked, plan_skipping, way_back,
  way_back_checked,
}
import ./batches { AllowedBatch, AnyPlace, AnyTransfers, OrdinaryPlace, sources, spare }

data File { folder: List<Text>, name: Text, version: Int? = none }
type Location = accumulator | register(u8) | stack(Int, u8) | global(Text)
type Access = variable(Text) | field(Access, Text)

// In each list, some places differ in only one part, or have the same parts in another arrangement.
const files: List<File> = [
  File { folder: [], name: "" },
  File { folder: [""], name: "" },
  File { folder: ["a"], name: "b" },
  File { folder: ["b"], name: "a" },
  File { folder: [], name: "ab" },
  File { folder: [], name: "ab", version: 0 },
  File { folder: [], name: "ab", version: 1 },
]

const locations: List<Location> = [
  :register(0),
  :accumulator,
  :register(1),
  :stack(0, 1),
  :stack(1, 0),
  :stack(1, 1),
  :global(""),
]

const optionals: List<Int?> = [0, none, 1, -1, 1 << 32, Int.min_value(), Int.max_value()]

fn accesses() -> List<Access> {
  [
    :variable(""),
    :variable("a"),
    :variable("b"),
    :field(:variable("a"), "b"),
    :field(:variable("b"), "a"),
    :field(:field(:variable("a"), "b"), "a"),
    :field(:field(:variable("a"), "a"), "b"),
  ]
}

fn named<Place: Key + Copy + Owned>(
  numbered: [Transfer<Int>],
  names: [Place],
) -> List<Transfer<Place>> {
  numbered.map(it => Transfer<Place> { kind: it.kind, from: names[it.from], to: names[it.to] })
}

fn check_names<Place: Key + Copy + Owned>(batch: [Transfer<Int>], names: [Place]) {
  steps = plan(batch, spare) catch expected {
    expect plan(named(batch, names), names[spare]) fails Clash(clash) and clash == expected
    return
  }

  expect plan(named(batch, names), names[spare]) == named(steps, names)
}

fn check_each_type(batch: [Transfer<Int>]) {
  check_names(batch, files)
  check_names(batch, locations)
  check_names(batch, optionals)
  check_names(batch, accesses())
}

test "two versions of a file are swapped" {
  temporary = File { folder: ["tmp"], name: "notes" }
  first = File { folder: ["home"], name: "notes", version: 1 }
  second = File { ..first, version: 2 }
  expect plan([Transfer.move(first, second), Transfer.move(second, first)], temporary) == [
    Transfer.move(first, temporary),
    Transfer.move(second, first),
    Transfer.move(temporary, second),
  ]
}

test "a batch gets the same steps whatever its places are" (allowed: AllowedBatch) {
  check_each_type(allowed.list())
}

test "a batch is refused for the same clash whatever its places are" (transfers: AnyTransfers) {
  check_each_type(transfers.list())
}

fn named_back<Place: Key + Copy + Owned>(step: StepBack<Int>, names: [Place]) -> StepBack<Place> {
  match step {
    :move(from, to) => :move(names[from], names[to])
    :remove(place) => :remove(names[place])
  }
}

fn check_checked_names<Place: Key + Copy + Owned>(
  batch: [Transfer<Int>],
  held: [Int],
  names: [Place],
) {
  held_names = held.map(place => names[place])
  steps = plan_checked(batch, spare, held) catch Problems(expected) {
    expect plan_checked(named(batch, names), names[spare], held_names) fails Problems(found)
      and found == expected

    return
  }

  expect plan_checked(named(batch, names), names[spare], held_names) == named(steps, names)
  for done in 0..=steps.size {
    expect way_back(named(steps, names), done)
      == way_back(steps, done).map(step => named_back(step, names))

    check_checked_back_names(steps, done, held, names)
  }
}

fn check_checked_back_names<Place: Key + Copy + Owned>(
  steps: [Transfer<Int>],
  done: Int,
  held: [Int],
  names: [Place],
) {
  named_steps = named(steps, names)
  held_names = held.map(place => names[place])
  back = way_back_checked(steps, done, held) catch Mismatches(expected) {
    expect way_back_checked(named_steps, done, held_names) fails Mismatches(found)
      and found == expected
      and found.all.all(it => it.place(named_steps) == names[it.place(steps)])

    return
  }

  expect way_back_checked(named_steps, done, held_names) == back.map(it => named_back(it, names))
}

test "a batch gets the same problems, or the same way back, whatever its places are" (
  allowed: AllowedBatch,
  any_places: List<AnyPlace>,
) {
  batch = allowed.list()
  for held in [any_places.map(place => Int(place)), sources(batch)] {
    check_checked_names(batch, held, files)
    check_checked_names(batch, held, locations)
    check_checked_names(batch, held, optionals)
    check_checked_names(batch, held, accesses())
  }
}

fn check_skipping_names<Place: Key + Copy + Owned>(
  batch: [Transfer<Int>],
  held: [Int],
  names: [Place],
) {
  expected = plan_skipping(batch, spare, held)
  answer = plan_skipping(named(batch, names), names[spare], held.map(place => names[place]))
  expect answer.steps == named(expected.steps, names) and answer.skipped == expected.skipped
}

test "a batch has the same transfers skipped whatever its places are" (
  allowed: AllowedBatch,
  others: List<OrdinaryPlace>,
) {
  batch = allowed.list()
  held = sources(batch) + others.map(place => Int(place))
  check_skipping_names(batch, held, files)
  check_skipping_names(batch, held, locations)
  check_skipping_names(batch, held, optionals)
  check_skipping_names(batch, held, accesses())
}
