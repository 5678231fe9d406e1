// healthcheck: summarizes a daily export, and judges it by the files that were accepted before.
import cli
import io
import system
import ./export { BadHeader }
import ./profile { Profile }
import ./report

const exit_trouble: u8 = 2

// Summarizes the numeric fields of a CSV file.
type Command =
  | summary(file: cli.File)  // print each numeric field's figures

Command is cli.Cli

fn summarize(file: cli.File) -> u8 {
  source = export.open(file.path())
  io.write_stdout(report.summary(file.text(), source.names, Profile.of(source)))
  0
}

fn main() -> u8 {
  command = cli.read<Command>("healthcheck") catch e { return cli.report(e) }
  match command {
    :summary(file) => summarize(file)
  } catch e {
    io.report(exit_trouble, "healthcheck: {system.unquoted_line("{e}")}")
  }
}
