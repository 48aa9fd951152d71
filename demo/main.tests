import system { FakeLog, FakeStdout }

test "the demo swaps two files, rotates three registers, explains refusals, undoes and skips" {
  var stdout = FakeStdout.new()
  code = with Console = edit stdout, Log = FakeLog.new() { main() }
  expect code == 0
  expect stdout.out.utf8_lossy().lines() == [
    "mv draft.txt spare.tmp",
    "cp final.txt backup.txt",
    "mv final.txt draft.txt",
    "mv spare.tmp final.txt",
    "mov rax, rdi",
    "mov rdi, rdx",
    "mov rdx, rsi",
    "mov rsi, rax",
    "refused: a.jpg and b.jpg both go to cover.jpg",
    "refused: 1.jpg doesn't exist",
    "refused: 3.jpg would be lost",
    "undo: mv 2.jpg 1.jpg",
    "undo: rm cover.jpg",
    "mv 2.jpg old/2.jpg",
    "skipped: 1.jpg, as old/1.jpg exists",
  ]
}

fn printed_by_skipping(batch: [Transfer<Str>], existing: [Str]) -> List<Text> {
  var stdout = FakeStdout.new()
  with Console = edit stdout { print_skipping(batch, existing) }
  stdout.out.utf8_lossy().lines().map(line => "{line}")
}

test "a file that's moved to two places is copied to the first" {
  expect printed_by_skipping([Transfer.move("a", "x"), Transfer.move("a", "y")], ["a"])
    == ["cp a x", "mv a y"]
}

// Reads a printed command back as the step that it would perform.
fn step_of(line: Str) -> Transfer<Str> {
  match line.words().list() {
    ["mv", from, to] => Transfer.move(from, to)
    ["cp", from, to] => Transfer.copy(from, to)
    else => panic("it isn't a command")
  }
}

test "the commands that are printed are the plan's steps, for every batch on three files" {
  files: List<Str> = ["a", "b", "c"]
  var batch = List<Transfer<Str>>()
  for to in files {
    if files.get(each(0..=3)) is some(from) {
      batch.push(Transfer { kind: each(:move, :copy), from, to })
    }
  }

  // No destination is taken, so both examples should print the same plan.
  var stdout = FakeStdout.new()
  with Console = edit stdout { print_renames(batch) }
  steps = plan(batch, "spare.tmp")
  expect stdout.out.utf8_lossy().lines().map(line => step_of(line)) == steps
  expect printed_by_skipping(batch, batch.map(it => it.from)).map(line => step_of(line)) == steps
}
