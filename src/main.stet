// patchwaves FOLDER
//
// The only module that reads files and prints. The rest of the program works on plain values.
import cli
import io
import system
import ./site { Invalid }

// Checks the site.json in FOLDER.
data Options { folder: cli.File }

Options is cli.Cli { folder as "FOLDER" }

// The ways that a run can fail. Each one holds the message for the user.
type Failure = invalid_input(Text) | read_failed(Text) | write_failed(Text)

table exit_code(failure: Failure) -> u8 {
  :invalid_input(_) => 1
  :read_failed(_)   => 2
  :write_failed(_)  => 3
}

fn read_input<T: Owned>(folder: Path, name: Str, parse: fn(Str) -> T fails Invalid) -> T {
  text = io.read_text("{folder}/{name}") catch e { fail Failure.read_failed("{e.unquoted()}") }
  parse(text) catch e { fail Failure.invalid_input("{name}: {e.message}") }
}

fn run(options: Options) {
  setup = read_input(options.folder.path(), "site.json", text => site.parse(text))
  io.write_stdout("servers: {setup.servers().size}, patches: {setup.patches.size}\n") catch e {
    fail Failure.write_failed("the output is incomplete: {e}")
  }
}

fn main() -> u8 {
  options = cli.read<Options>("patchwaves") catch e { return cli.report(e) }
  run(options) catch failure {
    message = match failure {
      :invalid_input(text) | :read_failed(text) | :write_failed(text) => text
    }

    return io.report(exit_code(failure), "patchwaves: {system.unquoted_line(message)}")
  }

  0
}
