// What the commands do to files, and how they fail. Redirections need the built program, so they're
// tried in test/.
import server/scenarios { CommandResult, check_all_or_nothing, run_command }
import ../main { failed }
import ./ships { plain_ship, plain_lists, with_plain_ship }

test "each kind of failure has its exit code" with scenarios {
  with_plain_ship(() => {
    expect run_command("show in.txt") == failed(1, ["in.txt: this isn't a binary stowage plan"])
    expect run_command("show x") == failed(2, ["x: no such file or folder"])
    expect run_command("pack in.txt -o ./in.txt") == failed(2, ["--out would overwrite in.txt"])
    expect run_command("pack in.txt").exit_code == 2
    expect run_command("pack in.txt -o x/y") == failed(3, ["x/y: no such file or folder"])
  })
}

test "apply overwrites neither of its inputs" with scenarios {
  input = each("in.stow", "moves")
  with_plain_ship(() => {
    expect run_command("apply in.stow moves -o {input}")
      == failed(2, ["--out would overwrite {input}"])
  })
}

test "--out replaces an earlier plan" with scenarios {
  with_plain_ship(() => {
    expect run_command("pack in.txt -o out") == CommandResult {}
    expect run_command("apply in.stow moves -o out") == CommandResult { stdout: plain_lists }
    expect run_command("show out").stdout == plain_ship.replace("A short 10000", "N short 5000")
  })
}

test "there are no lists for a plan that couldn't be saved" with scenarios {
  with_plain_ship(() => {
    expect run_command("apply in.stow moves -o x/y") == failed(3, ["x/y: no such file or folder"])
  })
}

test "whatever fails, pack writes all of the plan or none" with scenarios {
  with_plain_ship(() => check_all_or_nothing("pack in.txt -o out", reads: ["show out"]))
}

test "whatever fails, apply writes all of the plan or none" with scenarios {
  with_plain_ship(() => check_all_or_nothing("apply in.stow moves -o out", reads: [
    "show out", "show in.stow",
  ]))
}

test "whatever fails, an earlier plan is kept whole or replaced whole" with scenarios {
  with_plain_ship(() => {
    expect run_command("pack in.txt -o out") == CommandResult {}
    check_all_or_nothing("apply in.stow moves -o out", reads: ["show out", "show in.stow"])
  })
}
