// The command itself: prints a survey's report or its error, and chooses the exit code.
import cli
import io
import system
import ./options { Options }
import ./privileges
import ./releases
import ./scan
import ./survey

// Prints the message on standard error, with any control characters escaped, and returns the code.
fn report_error(exit_code: u8, message: Str) -> u8 {
  io.report(exit_code, "buried: {system.unquoted_line(message)}")
}

pub fn main() -> u8 {
  // The survey changes nothing on the disk.
  claim never uses files except [files.read]

  // There's no report unless the survey succeeded.
  claim before io.with_stdout(_) { survey.run returned _ }

  options = cli.read<Options>("buried") catch e { return cli.report(e) }
  report = survey.run(options) catch failure {
    return match failure {
      io.Error(e) => report_error(2, e.unquoted())
      survey.NoFolder(missing) =>
        report_error(2, "{missing.path}: no layer has a folder at this path")
      privileges.Lack(lack) => report_error(2, lack.message())
      releases.BadHistory(bad) => report_error(2, "{bad.file}: {bad.reason}")
      scan.Refused(refused) => report_error(2, "{refused.path}: {refused.reason}")
    }
  }

  output = if options.json { report.json() } else { report.text(options.top) }
  io.with_stdout(print => print(output)) catch e {
    return report_error(3, "the output is incomplete: {e.text()}")
  }

  for file in report.not_compared {
    _ = report_error(1, "not checked for a repeat: {file.error.unquoted()}")
  }

  if report.not_compared.is_empty() { 0 } else { 1 }
}
