// A program that uses the package. It prints the commands that would rename some files, the
// instructions that would shuffle some registers, and why a third batch is refused. Then it checks
// two batches against the files that exist, and prints how to undo the one that's accepted. Last,
// it moves some files into a folder where one of their names is taken.

import moveplan { Clash, Problem, Problems, Transfer, plan, plan_checked, plan_skipping, way_back }

fn print_renames(batch: [Transfer<Str>]) {
  steps = plan(batch, "spare.tmp") catch clash {
    Console.print("refused: {explain(clash, batch)}")
    return
  }

  for step in steps { print_step(step) }
}

// A batch that only has moves can still get copies among its steps.
fn print_step(step: Transfer<Str>) {
  command = match step.kind {
    :move => "mv"
    :copy => "cp"
  }

  Console.print("{command} {step.from} {step.to}")
}

fn explain(clash: Clash, batch: [Transfer<Str>]) -> Text {
  match clash {
    :same_destination(a, b) => "{batch[a].from} and {batch[b].from} both go to {batch[a].to}"
    :mentions_spare(at) => "{batch[at].from} to {batch[at].to} uses the spare name"
  }
}

type Register = rax | rdi | rsi | rdx

// Puts the arguments of a call in place. A register is never emptied, so every step is a `mov`.
fn print_shuffle(batch: [Transfer<Register>]) {
  for step in plan(batch, :rax) { Console.print("mov {step.to}, {step.from}") }
}

// Prints the commands that would undo a batch once it's done, or else why it can't be started.
fn print_undo(batch: [Transfer<Str>], existing: [Str]) {
  steps = plan_checked(batch, "spare.tmp", existing) catch Problems(problems) {
    for problem in problems.all { Console.print("refused: {explain_problem(problem, batch)}") }
    return
  }

  for step in way_back(steps, steps.size) {
    match step {
      :move(from, to) => Console.print("undo: mv {from} {to}")
      :remove(file) => Console.print("undo: rm {file}")
    }
  }
}

fn explain_problem(problem: Problem, batch: [Transfer<Str>]) -> Text {
  match problem {
    :missing_source(at) => "{batch[at].from} doesn't exist"
    :lost_value(at) => "{batch[at].to} would be lost"
    :spare_in_use => "the spare name is taken"
  }
}

// Prints the moves and copies that go ahead, and then each transfer that's skipped. A skipped
// transfer's source may still be moved or replaced, if another transfer from it goes ahead.
fn print_skipping(batch: [Transfer<Str>], existing: [Str]) {
  answer = plan_skipping(batch, "spare.tmp", existing)
  for step in answer.steps { print_step(step) }
  for at in answer.skipped {
    Console.print("skipped: {batch[at].from}, as {batch[at].to} exists")
  }
}

fn main() {
  print_renames([
    Transfer.move("draft.txt", "final.txt"),
    Transfer.move("final.txt", "draft.txt"),
    Transfer.copy("final.txt", "backup.txt"),
  ])

  print_shuffle([Transfer.copy(:rdi, :rsi), Transfer.copy(:rsi, :rdx), Transfer.copy(:rdx, :rdi)])
  print_renames([Transfer.move("a.jpg", "cover.jpg"), Transfer.move("b.jpg", "cover.jpg")])

  renumber = [Transfer.move("1.jpg", "2.jpg"), Transfer.move("2.jpg", "3.jpg")]
  print_undo(renumber, ["2.jpg", "3.jpg"])
  print_undo([renumber[0], Transfer.copy("1.jpg", "cover.jpg")], ["1.jpg"])

  archive = [Transfer.move("1.jpg", "old/1.jpg"), Transfer.move("2.jpg", "old/2.jpg")]
  print_skipping(archive, ["1.jpg", "2.jpg", "old/1.jpg"])
}
