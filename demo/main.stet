// A program that uses the package. It prints the commands that would rename some files, the
// instructions that would shuffle some registers, and why a third batch is refused.

import moveplan { Clash, Transfer, plan }

fn print_renames(batch: [Transfer<Str>]) {
  steps = plan(batch, "spare.tmp") catch clash {
    Console.print("refused: {explain(clash, batch)}")
    return
  }

  for step in steps {
    command = match step.kind {
      :move => "mv"
      :copy => "cp"
    }

    Console.print("{command} {step.from} {step.to}")
  }
}

fn explain(clash: Clash, batch: [Transfer<Str>]) -> Text {
  match clash {
    :same_destination(a, b) => "{batch[a].from} and {batch[b].from} both go to {batch[a].to}"
    :mentions_spare(at) => "{batch[at].from} to {batch[at].to} uses the spare name"
  }
}

type Register = rax | rdi | rsi | rdx

// Puts the arguments of a call in place. A register is never emptied, so every step is a `mov`.
fn print_shuffle(batch: [Transfer<Register>]) {
  for step in plan(batch, :rax) { Console.print("mov {step.to}, {step.from}") }
}

fn main() {
  print_renames([
    Transfer.move("draft.txt", "final.txt"),
    Transfer.move("final.txt", "draft.txt"),
    Transfer.copy("final.txt", "backup.txt"),
  ])

  print_shuffle([Transfer.copy(:rdi, :rsi), Transfer.copy(:rsi, :rdx), Transfer.copy(:rdx, :rdi)])
  print_renames([Transfer.move("a.jpg", "cover.jpg"), Transfer.move("b.jpg", "cover.jpg")])
}
