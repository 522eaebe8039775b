// Compares the warnings of random runs with what the text of their plans calls for.
import random { Rng }
import server/scenarios { CommandResult, run_command, write_file }
import ../main { with_files }
import ./warnings { light_warning, skipped_call_warning }

const drawn_ports: List<Text> = ["SGSIN", "MYPKG", "LKCMB"]
const drawn_weights: List<Int> = [1, 30, 999, 1000, 1001, 9000, 30000]

// Returns up to three calls, which may repeat.
fn any_calls(edit rng: Rng) -> List<Text> {
  List.filled_by(rng.below(4), _ => drawn_ports[rng.below(drawn_ports.size)])
}

fn ports_line(calls: [Text]) -> Text {
  if calls.is_empty() { "" } else { "ports {calls.join(" ")}\n" }
}

data Drawn { ship: Text, moves: Text, options: Text }

// Each container has a stack to itself, so the moves are seldom refused but for their ports.
fn any_run(edit rng: Rng) -> Drawn {
  calls = any_calls(edit rng)
  new_calls = any_calls(edit rng)
  var ship = ports_line(calls), listed = ports_line(new_calls)
  for row in 1..=3 {
    ship.add("stack 02-0{row}-D tiers 1 max 90000\n")
    kg = drawn_weights[rng.below(drawn_weights.size)]
    var container = "C{row} long {kg} 02-0{row}-D1"
    if rng.below(4) != 0 and rng.choice(calls) is some(port) { container.add(" for {port}") }
    if rng.below(4) == 0 {
      listed.add("load {container}\n")
      continue
    }

    ship.add("container {container}\n")
    match rng.below(6) {
      0 => listed.add("unload C{row}\n")
      1 => if rng.choice(new_calls + calls) is some(port) { listed.add("divert C{row} {port}\n") }
      2 => {
        ship.add("stack 06-0{row}-D tiers 1 max 90000\n")
        listed.add("shift C{row} 06-0{row}-D1\n")
      }
      else => {}
    }
  }

  options: Text = if rng.below(4) == 0 and calls.first() is some(due) {
    " --port {due}"
  } else {
    ""
  }

  Drawn { ship, moves: listed, options }
}

fn first_call(plan: Str) -> Str? {
  if plan.words().list() is ["ports", first, ..] { first } else { none }
}

// The warnings for the lines of a plan or of moves that give a weight.
fn weight_warnings(text: Str) -> Text {
  var warnings = ""
  for line in text.lines() {
    if line.words().list() is ["container" | "load", id, _, digits, ..]
        and digits.to_int() is some(kg)
        and kg < 1000 {
      warnings.add(light_warning(id, kg))
    }
  }

  warnings
}

// The warning that an accepted run should give of its calls, going by the text of its two plans.
fn Drawn.call_warning(self, departure: Str) -> Text {
  due = first_call(@ship) else return ""
  count = departure.count(" for {due}\n")
  if @options.is_empty() and first_call(departure) != due and count > 0 {
    skipped_call_warning(due, count)
  } else {
    ""
  }
}

test "a run gives the warnings that its plans call for, and none if it's refused" with scenarios {
  set_time_limit(120s)
  var skipped = 0, light = 0, silent = 0, refused = 0
  for seed in 0..600 {
    var rng = random.new(seed)
    drawn = any_run(edit rng)
    with_files([], () => {
      write_file("ship.txt", drawn.ship)
      write_file("moves", drawn.moves)
      expect run_command("pack ship.txt -o a.stow")
        == CommandResult { stderr: weight_warnings(drawn.ship) }
      done = run_command("apply a.stow moves -o d.stow{drawn.options}")
      if done.exit_code != 0 {
        expect done.exit_code == 1 and not done.stderr.contains("warning")
        refused += 1
        return
      }

      shown = run_command("show d.stow")
      expect shown.exit_code == 0 and shown.stderr == ""
      expect done.stderr == weight_warnings(drawn.moves) + drawn.call_warning(shown.stdout)
      if done.stderr.is_empty() { silent += 1 }
      if done.stderr.contains("--port") { skipped += 1 }
      if done.stderr.contains("kilograms") { light += 1 }
    })
  }

  expect skipped > 20 and light > 20 and silent > 20 and refused > 20
}
