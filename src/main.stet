// The command line. This is the only module that reads or writes anything.
import cli
import io
import system
import ./collation { Collation }
import ./line_range { LineRange }
import ./markup
import ./report

// Compares the copies of a text whose variants are marked inline.
type Command =
  | recover(letter: Text, file: cli.FileOrDash)  // print one copy's wording
  // print one copy's text, with notes on the others
  | edition(letter: Text, file: cli.FileOrDash, Options)

data Options {
  lines: LineRange?,  // print just line N, or lines N to M, and their notes
}

Command is cli.Cli
Options is cli.Cli { lines as "--lines N-M" }

// Each holds the message for the user.
type Failure = bad_text(Text) | bad_request(Text) | output_lost(Text)

fn load(file: cli.FileOrDash) -> Collation {
  contents = io.reader_or_stdin(file.path()).read_all() catch e { fail Failure.bad_request("{e}") }
  text = contents.utf8() else fail Failure.bad_text("{file.text()}: the text isn't UTF-8")
  markup.parse(text) catch e {
    fail Failure.bad_text("{file.text()}:{e.line}:{e.column}: {e.message}")
  }
}

fn find_manuscript(loaded: Collation, name: Str) -> Size {
  names = loaded.letters().map(letter => "{letter}")
  names.find(name)
    else fail Failure.bad_request("there's no copy {name}; the text has {names.join(", ")}")
}

fn find_lines(loaded: Collation, wanted: LineRange?) -> LineRange {
  count = loaded.lines.size
  range = wanted else return LineRange.all(count)
  noun = if count == 1 { "line" } else { "lines" }
  range.within(count)
    else fail Failure.bad_request("--lines begins past the end; the edition has {count} {noun}")
}

fn run(command: Command) {
  output = match command {
    :recover(letter, file) => {
      loaded = load(file)
      loaded.recover(find_manuscript(loaded, letter))
    }
    :edition(letter, file, options) => {
      loaded = load(file)
      report.render(loaded, find_manuscript(loaded, letter), find_lines(loaded, options.lines))
    }
  }

  io.with_stdout(write => write(output)) catch e {
    fail Failure.output_lost("the output is incomplete: {e}")
  }
}

fn complain(exit_code: u8, message: Str) -> u8 {
  io.report(exit_code, "variants: {system.unquoted_line(message)}")
}

fn main() -> u8 {
  command = cli.read<Command>("variants", reject_repeats: true) catch e { return cli.report(e) }
  run(command) catch failure {
    return match failure {
      :bad_text(message) => complain(1, message)
      :bad_request(message) => complain(2, message)
      :output_lost(message) => complain(3, message)
    }
  }

  0
}
