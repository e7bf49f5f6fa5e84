// The command line: reads a script, and lists its stack code, runs it or says what it needs.
import cli
import io
import scan { LineIndex }
import system
import ./check { Checked }
import ./code { Reach }
import ./compiler
import ./limits { Limits, SlotLimit, StackLimit }
import ./listing
import ./machine
import ./syntax { ScriptError }

// Compiles functions with named variables into code for a small stack machine.
data Options {
  reach: Reach = 4,    // how many values from the top of the stack the machine can reach
  stack: StackLimit?,  // fit the code to a stack that holds this many values
  slots: SlotLimit?,   // refuse the script if a call could hold more memory slots than this
  command: Command,
}

type Command =
  | list(file: cli.FileOrDash)   // print the code, with the stack beside each instruction
  | run(Run)                     // call a function, and print its results
  | needs(file: cli.FileOrDash)  // print the most stack, slots and calls that each function holds

data Run {
  file: cli.FileOrDash,
  function: Text,
  numbers: List<Int>,
  trace: Bool,                     // print each instruction as it runs, with the stack's numbers
  max_calls: CallLimit = 100_000,  // how many calls may be in progress at once
}

type CallLimit = Int where it >= 1

Options is cli.Cli {
  reach as "-r --reach N", stack as "--stack N", slots as "--slots N", command as "COMMAND"
}

Run is cli.Cli { file as "FILE", function as "FUNCTION", numbers as "NUMBER" }

// Every command's promise: its code was compiled from the script that was read, has passed the
// check for the command line's reach, and keeps within the command line's limits.
spec fn is_as_asked(checked: Checked) -> Bool {
  (any Script.read(_) returned script { compiler.compile(script.text, _, _) returned checked })
    and check.is_right(checked.program)
    and any cli.read<Options>(_, _, _, _, _) returned options {
      checked.program.reach == options.reach
        and compiler.keeps_within(checked, options.stack, options.slots)
    }
}

claim before listing.list(checked, _, _) { is_as_asked(checked) }
claim before machine.run(checked, _, _, _, _) { is_as_asked(checked) }
claim before listing.needs_rows(checked) { is_as_asked(checked) }

// What's run is the function that the command line names, on its numbers.
claim before machine.run(checked, routine, numbers, max_calls, _) {
  any cli.read<Options>(_, _, _, _, _) returned options {
    options.command is :run(request)
      and checked.program.routines.get(routine) is some(called)
      and called.source.name == request.function
      and numbers == request.numbers
      and max_calls == request.max_calls
  }
}

fn Options.limits(self) -> Limits { Limits { stack: @stack, slots: @slots } }

table Trouble | exit_code: u8 {
  bad_script  | 1
  bad_request | 2
  run_stopped | 3
}

data Failure { trouble: Trouble, message: Text }

data Script { name: Text, text: Text }

fn Script.read(file: cli.FileOrDash) -> Script {
  bytes = io.reader_or_stdin(file.path()).read_all() catch e {
    fail Failure { trouble: :bad_request, message: "{e}" }
  }

  name = if file.path() is none { "<stdin>" } else { "{file.text()}" }
  text = bytes.into_text()
    else fail Failure { trouble: :bad_script, message: "{name}: it isn't UTF-8" }
  Script { name, text: text.trim_prefix("\u{feff}") }
}

fn Script.failure(self, trouble: Trouble, offset: Size, message: Str) -> Failure {
  position = scan.position(@text, offset)
  Failure { trouble, message: "{@name}:{position.line}:{position.column}: {message}" }
}

fn Script.compile(self, options: Options) -> Checked {
  compiler.compile(@text, options.reach, options.limits()) catch ScriptError(e) {
    fail @failure(:bad_script, e.offset, e.message)
  }
}

fn list(script: Script, options: Options) {
  checked = script.compile(options)
  lines = LineIndex.new(script.text)
  for at in 0..checked.program.routines.size {
    if at > 0 { Console.print("") }
    Console.print(listing.list(checked, at, lines))
  }
}

fn print_needs(script: Script, options: Options) {
  for row in listing.needs_rows(script.compile(options)) { Console.print(row) }
}

// Returns the routine to call, if the script has it and it takes that many numbers.
fn find_routine(checked: Checked, request: Run) -> Size {
  routines = checked.program.routines
  index = routines.find_where(routine => routine.source.name == request.function)
    else fail Failure {
      trouble: :bad_request,
      message: "the script has no function `{request.function}`",
    }

  wanted = routines[index].source.parameter_count
  if request.numbers.size != wanted {
    message = "`{request.function}` takes {wanted.with_noun("number")}, not {request.numbers.size}"
    fail Failure { trouble: :bad_request, message }
  }

  index
}

fn run(script: Script, options: Options, request: Run) {
  checked = script.compile(options)
  lines = LineIndex.new(script.text)
  routine = find_routine(checked, request)
  results = machine.run(
    checked,
    routine,
    request.numbers,
    request.max_calls,
    (running, line, frame) => {
      if request.trace and line.instruction is not :rename {
        Console.print(listing.trace_row(checked.program, running, line, frame, lines))
      }
    },
  ) catch stopped {
    reason = match stopped.reason {
      :arithmetic(error) => "{error}"
      :too_many_calls => "calls are nested more than {request.max_calls} deep (see --max-calls)"
    }

    fail script.failure(:run_stopped, stopped.offset, reason)
  }

  Console.print(results.map(number => "{number}").join(" "))
}

fn main() -> u8 {
  options = cli.read<Options>("stacker") catch e { return cli.report(e) }
  {
    match options.command {
      :list(file) => list(Script.read(file), options)
      :run(request) => run(Script.read(request.file), options, request)
      :needs(file) => print_needs(Script.read(file), options)
    }
  } catch failure {
    return io.report(failure.trouble.exit_code, "stacker: {system.unquoted_line(failure.message)}")
  }

  0
}
