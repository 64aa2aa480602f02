// expand-entries [FILE] [--only entries|reverse]
//
// Reads a glossary from the named file or standard input, and prints its full entries and its
// reverse word list.
import cli
import io
import system
import ./expander

// Expands a glossary's compact entries. Reads standard input if there's no FILE.
data Options {
  file: cli.FileOrDash?,
  only: expander.Section?,  // print just the entries, or just the reverse word list
}

Options is cli.Cli { file as "FILE", only as "--only" }

fn main() -> u8 {
  // Nothing is printed unless the glossary was expanded, so there's no half-right dictionary.
  claim before io.with_stdout(_) { expander.expand returned _ }
  claim never uses Stdout except [io.with_stdout, cli.read, cli.report]
  claim if expander.expand failed _ { result == 1 }

  // Apart from --help, exit code 0 means that all that was read was expanded and printed in full.
  claim if result == 0 {
    cli.read failed _ or any expander.expand(_, _) returned text { io.printed() == text.bytes }
  }

  claim before expander.expand(given, _) { io.Reader.read_all returned given }

  options = cli.read<Options>("expand-entries") catch e { return cli.report(e) }
  input = io.reader_or_stdin(options.file?.path()).read_all() catch e {
    return io.report(2, "expand-entries: {e}")
  }

  output = expander.expand(input, options.only) catch rejected {
    source = options.file?.text() else "-"
    for problem in rejected.problems {
      Log.line(system.unquoted_line("{source}:{problem.line}: {problem.mistake.message()}"))
    }

    return 1
  }

  io.with_stdout(print => print(output)) catch e {
    return io.report(3, "expand-entries: the output is incomplete: {e}")
  }

  0
}
