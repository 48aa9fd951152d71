import system { FakeLog, FakeStdout }

test "the demo swaps two files, rotates three registers, explains refusals, undoes and skips" {
  var stdout = FakeStdout.new()
  code = with Console = edit stdout, Log = FakeLog.new() { main() }
  expect code == 0
  expect stdout.out.utf8_lossy().lines() == [
    "mv draft.txt spare.tmp",
    "cp final.txt backup.txt",
    "mv final.txt draft.txt",
    "mv spare.tmp final.txt",
    "mov rax, rdi",
    "mov rdi, rdx",
    "mov rdx, rsi",
    "mov rsi, rax",
    "refused: a.jpg and b.jpg both go to cover.jpg",
    "refused: 1.jpg doesn't exist",
    "refused: 3.jpg would be lost",
    "undo: mv 2.jpg 1.jpg",
    "undo: rm cover.jpg",
    "mv 2.jpg old/2.jpg",
    "skipped: 1.jpg, as old/1.jpg exists",
  ]
}
