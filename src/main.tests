// These tests run the real main on a simulated machine.
import server/scenarios { CommandResult, check_all_or_nothing, run_command, write_file }

const arrival = """
  cover 02-C1 max 150
  stack 02-01-H tiers 3 max 100 cover 1
    container A short 10 01-01-H1
    container B short 20 03-01-H1
    container L long 30 02-01-H2
  stack 02-01-D tiers 2 max 100 cover 1
    container D long 40 02-01-D1

  """

// Runs a test's commands on a machine that has the arrival plan in both forms.
fn with_tool(scene: fn()) {
  packed = plan_file.encode(plan_text.parse(arrival))
  scenarios.run(main, autostart: false, files: [("in.txt", arrival), ("in.stow", packed)], scene)
}

fn failed(exit_code: u8, messages: [Str]) -> CommandResult {
  CommandResult { exit_code, stderr: messages.map(message => "stow: {message}\n").join("") }
}

test "show prints what pack was given" with scenarios {
  with_tool(() => {
    expect run_command("pack in.txt -o new.stow") == CommandResult {}
    expect run_command("show new.stow") == CommandResult { stdout: arrival }
  })
}

test "an overweight plan can be packed and shown, with a warning" with scenarios {
  with_tool(() => {
    heavy = arrival.replace("long 40", "long 101")
    write_file("heavy.txt", heavy)
    expect run_command("pack heavy.txt -o heavy.stow") == CommandResult {}
    warning = "stack 02-01-D bears 101 kg, which is 1 kg over its limit of 100 kg"
    expect run_command("show heavy.stow")
      == CommandResult { stdout: heavy, stderr: "stow: warning: {warning}\n" }
  })
}

test "pack writes nothing if the text is wrong" with scenarios {
  with_tool(() => {
    write_file("bad.txt", "cover 02-C1 max 1\ncover 02-C1 max 2")
    expect run_command("pack bad.txt -o out")
      == failed(1, ["bad.txt:2: cover 02-C1 is listed twice"])
    write_file("bad.txt", arrival + "container X short 1 01-01-D1")
    expect run_command("pack bad.txt -o out")
      == failed(1, ["bad.txt: X at 01-01-D1 shares a position with D"])
    expect scenarios.read_file("out") is none
  })
}

test "each kind of failure has its exit code" with scenarios {
  with_tool(() => {
    expect run_command("show in.txt") == failed(1, ["in.txt: this isn't a binary stowage plan"])
    expect run_command("show x") == failed(2, ["x: no such file or folder"])
    expect run_command("pack in.txt -o ./in.txt") == failed(2, ["--out would overwrite in.txt"])
    expect run_command("pack in.txt").exit_code == 2
    expect run_command("pack in.txt -o x/y") == failed(3, ["x/y: no such file or folder"])
  })
}

test "whatever fails, pack writes all of the plan or none" with scenarios {
  with_tool(() => check_all_or_nothing("pack in.txt -o out", reads: ["show out"]))
}
