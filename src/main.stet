// The `stow` command. Only this module reads, writes or prints.
import cli
import io
import system
import ./layout { LayoutError }
import ./lines { BadLines }
import ./move_list
import ./plan { Plan, Unsound }
import ./plan_file { FileError }
import ./plan_text
import ./port_call { BadMoves, MoveList, Overweight, PortCall, WrongPort }
import ./report
import ./slips
import ./weight

// Updates a ship's binary stowage plan.
type Command =
  | apply(arrival: cli.File, moves: cli.File, Apply)  // make a port's moves, and list the work
  | show(plan: cli.File)  // print a plan as text, and warn if it's overweight
  | pack(text: cli.File, Pack)  // make a binary plan from such text

data Apply {
  port: Text?,     // make the plan's first call, which is at PORT, and unload all that's for it
  out: cli.File?,  // where to write the departure plan. Without it, the moves are only checked
}

data Pack {
  out: cli.File,  // where to write the plan
}

Command is cli.Cli
Apply is cli.Cli { port as "--port PORT", out as "-o --out FILE" }
Pack is cli.Cli { out as "-o --out FILE" }

table Outcome | exit_code: u8 {
  refused     | 1
  not_started | 2
  not_written | 3
}

data Failure { outcome: Outcome, messages: List<Text> }

// No command writes in any other way.
claim never uses files except [files.read, save]

// No file is read or saved unless it was found not to be standard error. If one is, nothing is
// said.
claim before io.read(path, _) { is_standard_error(path) returned false }
claim before io.save(path, _, _) { is_standard_error(path) returned false }
claim before say(_) { not is_standard_error returned true }
claim never uses Log except [say, cli.report]
claim never uses Stderr

// Nothing is saved until the system has said that it isn't a file that was read.
claim before io.save(out, _, _) {
  every io.read(input, _) returned _ { io.is_same_file(input, out) returned false }
}

fn main() -> u8 {
  command = cli.read<Command>("stow") catch e { return cli.report(e) }
  files = files_of(command)

  // This comes first, and has no message, since any message would damage that file.
  if has_standard_error(files) { return Outcome.not_started.exit_code }

  {
    refuse_overwriting(files)
    if files.prints { refuse_standard_output(files) }
    run(command)
  } catch failure {
    for message in failure.messages { say(message) }
    return failure.outcome.exit_code
  }

  0
}

// What a command reads and saves, and whether it prints on standard output. All the guards go by
// this, so a file that's listed here gets each of them. If one is left out, the claims above fail.
data Files { inputs: List<Path>, out: Path?, prints: Bool }

fn files_of(command: Command) -> Files {
  match command {
    :apply(arrival, moves, options) => Files {
      inputs: [arrival.path(), moves.path()],
      out: options.out?.path(),
      prints: true,
    }
    :show(file) => Files { inputs: [file.path()], out: none, prints: true }
    :pack(text, options) => Files { inputs: [text.path()], out: options.out.path(), prints: false }
  }
}

fn Files.paths(self) -> List<Path> {
  if @out is some(out) { [out] + @inputs } else { @inputs }
}

fn has_standard_error(files: Files) -> Bool {
  claim result or every path in files.paths() { is_standard_error(path) returned false }

  for path in files.paths() {
    if is_standard_error(path) { return true }
  }

  false
}

// A name that can't be looked up can't be read or saved either, and the command will say why.
fn is_standard_error(path: Path) -> Bool {
  would_damage("/dev/stderr", path) catch _ { false }
}

fn refuse_overwriting(files: Files) {
  claim if succeeds and files.out is some(out) {
    every input in files.inputs { io.is_same_file(input, out) returned false }
  }

  out = files.out else return
  for input in files.inputs {
    is_same = io.is_same_file(input, out) catch e { fail unreadable(e) }
    if is_same {
      fail Failure { outcome: :not_started, messages: ["--out would overwrite {input}"] }
    }
  }
}

fn refuse_standard_output(files: Files) {
  for path in files.paths() {
    is_at_risk = would_damage("/dev/stdout", path) catch e { fail unreadable(e) }
    if is_at_risk {
      fail Failure { outcome: :not_started, messages: ["{path} is also standard output"] }
    }
  }
}

// A terminal or /dev/null is let off, since it keeps nothing that could be damaged.
fn would_damage(output: Path, path: Path) -> Bool {
  io.is_same_file(output, path) and io.stat(path)?.kind != :char_device
}

fn run(command: Command) {
  match command {
    :apply(arrival, moves, options) =>
      apply(arrival.path(), moves.path(), options.port, options.out?.path())
    :show(file) => show(file.path())
    :pack(text, options) => pack(text.path(), options.out.path())
  }
}

fn apply(arrival_path: Path, moves_path: Path, port: Text?, out: Path?) {
  // Nothing is saved but the departure of a port call that was accepted.
  claim before save(plan, _) {
    last port_call.apply returned call and identical(plan, call.departure)
  }

  claim never uses files except [files.read, save]

  // It's saved at --out, and only once both inputs are read, so it's neither of them.
  claim before save(_, path) {
    out == path and io.read(arrival_path, _) returned _ and io.read(moves_path, _) returned _
  }

  // The port call is that of the plan and the moves that were read, at the port that was named.
  claim before port_call.apply(plan, moves, at) {
    at == port
      and (last read_plan(arrival_path) returned read and identical(plan, read))
      and (last read_moves(moves_path) returned listed and identical(moves, listed))
  }

  // Nothing is printed but that call's lists, and not until its plan is saved.
  claim before report.format(plan, reported) {
    (last read_plan(arrival_path) returned read and identical(plan, read))
      and (last port_call.apply returned call and identical(reported, call))
  }

  claim before print(text) {
    (last report.format returned lists and text == lists) and (out is none or save returned _)
  }

  claim if succeeds { print returned _ }

  arrival = read_plan(arrival_path)
  list = read_moves(moves_path)
  call = make_moves(arrival, list, port, arrival_path, moves_path)

  // The plan is saved first, so that nobody works from the lists of a plan that wasn't.
  if out is some(path) { save(call.departure, path) }
  print(report.format(arrival, call))
  for light in slips.light_loads(list.moves) { warn(light) }
  if slips.skipped_call(arrival, call.departure, port) is some(skipped) { warn(skipped) }

  if out is none { say("no departure plan was written, since there's no --out") }
}

fn make_moves(
  arrival: Plan,
  moves: MoveList,
  port: Text?,
  arrival_path: Path,
  moves_path: Path,
) -> PortCall {
  port_call.apply(arrival, moves, port) catch e {
    fail match e {
      WrongPort(wrong) => refusal(arrival_path, [wrong])
      BadMoves(bad) => refusal(moves_path, bad.errors)
      Unsound(unsound) => refusal(moves_path, unsound.faults.map(fault => "on departure, {fault}"))
      Overweight(heavy) => refusal(moves_path, heavy.overloads.map(each => "on departure, {each}"))
    }
  }
}

fn show(path: Path) {
  plan = read_plan(path)
  print(plan_text.format(plan))
  for overload in weight.overloads(plan) { warn(overload) }
}

fn pack(path: Path, out: Path) {
  claim before save(plan, to) {
    to == out
      and io.read(path, _) returned _
      and last plan_text.parse returned parsed
      and identical(plan, parsed)
  }

  file = read_file(path)
  plan = plan_text.parse(file) catch e {
    fail match e {
      BadLines(bad) => bad_lines(path, bad)
      Unsound(unsound) => refusal(path, unsound.faults)
    }
  }

  save(plan, out)
  for light in slips.light_cargo(plan.cargo) { warn(light) }
}

fn read_plan(path: Path) -> Plan {
  file = read_file(path)
  plan_file.decode(file) catch e {
    fail match e {
      FileError(error) => refusal(path, [error])
      LayoutError(error) => refusal(path, [error])
      Unsound(unsound) => refusal(path, unsound.faults)
    }
  }
}

fn read_moves(path: Path) -> MoveList {
  file = read_file(path)
  move_list.parse(file) catch bad { fail bad_lines(path, bad) }
}

fn read_file(path: Path) -> List<u8> {
  io.read(path) catch e { fail unreadable(e) }
}

fn save(plan: Plan, out: Path) {
  // It writes only by `io.save`, which leaves the old file or the whole new one.
  claim never uses files except [io.save]
  claim before io.save(path, bytes, _) {
    path == out
      and last plan_file.encode(encoded) returned file
      and identical(encoded, plan)
      and bytes == file
  }

  claim if succeeds { io.save returned _ }

  io.save(out, plan_file.encode(plan)) catch e {
    fail Failure { outcome: :not_written, messages: [e.unquoted()] }
  }
}

fn print(text: Str) {
  claim if succeeds { io.printed() == text.bytes }

  io.with_stdout(add => add(text)) catch e {
    fail Failure { outcome: :not_written, messages: ["the output is incomplete: {e.unquoted()}"] }
  }
}

// Every message goes to standard error this way, be it a refusal, a notice or a warning.
fn say(message: Str) { Log.line("stow: {system.unquoted_line(message)}") }

fn warn<T: Shown>(warning: T) { say("warning: {warning}") }

// For a file that can't be read, or a name that can't be looked up.
fn unreadable(error: io.Error) -> Failure {
  Failure { outcome: :not_started, messages: [error.unquoted()] }
}

fn refusal<T: Shown>(path: Path, reasons: [T]) -> Failure {
  Failure { outcome: :refused, messages: reasons.map(reason => "{path}: {reason}") }
}

fn bad_lines(path: Path, bad: BadLines) -> Failure {
  messages = bad.mistakes.map(((line, mistake)) => "{path}:{line}: {mistake.message}")
  Failure { outcome: :refused, messages }
}
