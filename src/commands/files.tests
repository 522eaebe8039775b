// The commands' options and exit codes, and what they do to files. Redirections need the built
// program, so they're tried in test/.
import server/scenarios { CommandResult, check_all_or_nothing, run_command }
import ../main { failed }
import ./ships { plain_lists, plain_ship, with_heavy_ship, with_plain_ship }

test "each kind of failure has its exit code" with scenarios {
  with_plain_ship(() => {
    expect run_command("show in.txt") == failed(1, ["in.txt: this isn't a binary stowage plan"])
    expect run_command("show x") == failed(2, ["x: no such file or folder"])
    expect run_command("pack in.txt -o ./in.txt") == failed(2, ["--out would overwrite in.txt"])
    expect run_command("pack in.txt").exit_code == 2
    expect run_command("pack in.txt -o x/y") == failed(3, ["x/y: no such file or folder"])
  })
}

test "apply overwrites neither of its inputs" with scenarios {
  input = each("in.stow", "moves")
  with_plain_ship(() => {
    expect run_command("apply in.stow moves -o {input}")
      == failed(2, ["--out would overwrite {input}"])
  })
}

test "--out can't be an input by another spelling" with scenarios {
  with_heavy_ship(() => {
    expect run_command("apply a.stow work.txt --port SGSIN --out ./a.stow")
      == failed(2, ["--out would overwrite a.stow"])
  })
}

test "--out replaces an earlier plan" with scenarios {
  with_plain_ship(() => {
    expect run_command("pack in.txt -o out") == CommandResult {}
    expect run_command("apply in.stow moves -o out") == CommandResult { stdout: plain_lists }
    expect run_command("show out").stdout == plain_ship.replace("A short 10000", "N short 5000")
  })
}

test "of two --port or two --out options, the last is used" with scenarios {
  with_heavy_ship(() => {
    once = run_command("apply a.stow work.txt --port SGSIN --out once.stow")
    expect once.exit_code == 0
    expect run_command("apply a.stow work.txt --port MYPKG --port SGSIN --out x.stow --out d.stow")
      == once
    expect scenarios.read_file_bytes("d.stow") == scenarios.read_file_bytes("once.stow")
    expect run_command("show x.stow") == failed(2, ["x.stow: no such file or folder"])
  })
}

test "there are no lists for a plan that couldn't be saved" with scenarios {
  with_plain_ship(() => {
    expect run_command("apply in.stow moves -o x/y") == failed(3, ["x/y: no such file or folder"])
  })
}

test "whatever fails, pack writes all of the plan or none" with scenarios {
  with_plain_ship(() => check_all_or_nothing("pack in.txt -o out", reads: ["show out"]))
}

test "whatever fails, apply writes all of the plan or none" with scenarios {
  with_plain_ship(() => check_all_or_nothing("apply in.stow moves -o out", reads: [
    "show out", "show in.stow",
  ]))
}

test "whatever fails, an earlier plan is kept whole or replaced whole" with scenarios {
  with_plain_ship(() => {
    expect run_command("pack in.txt -o out") == CommandResult {}
    check_all_or_nothing("apply in.stow moves -o out", reads: ["show out", "show in.stow"])
  })
}
