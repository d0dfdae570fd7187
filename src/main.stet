// The command line: reads the layers, and prints the report.
import cli
import io
import system
import ./fates
import ./plan { Hundredths, Percent }
import ./proposal
import ./report { Report }
import ./scan

// Surveys a stack of folder layers, given from the bottom up, for data that one layer ships and
// another hides.
data Options {
  layers: Layers,
  rebuilt: Rates?,  // for each layer, the percentage of updates that rebuild it, as in 2,12.5,100
}
  where rebuilt is none or rebuilt?.percents.size == layers.size,
    "--rebuilt needs one percentage for each layer"

type Layers = List<cli.File> where it.size > 0

Options is cli.Cli { layers as "LAYER", rebuilt as "--rebuilt PERCENTS" }

data Rates { percents: List<Percent> }

Rates is Shown, FromText {
  misfit = "must be percentages from 0 to 100, with up to two decimals and commas between"

  fn text(self) -> Text { @percents.map(percent => percent.text()).join(",") }

  fn read(text: Str) -> Rates? {
    var percents = List<Percent>()
    for part in text.split(',') { percents.push(try Percent.of(try Hundredths.read(part))) }
    Rates { percents }
  }
}

fn survey(options: Options) -> Report {
  folders = options.layers.map(layer => io.Folder.open_to_read(layer.path()))
  stack = scan.read_stack(folders)
  followed = fates.follow(stack)
  Report {
    layers: report.layer_rows(stack, folders.map(folder => folder.name)),
    proposal: options.rebuilt.map(rates => proposal.propose(stack, followed, rates.percents)),
  }
}

// Prints the message on standard error, with any control characters escaped, and returns the code.
fn report_error(exit_code: u8, message: Str) -> u8 {
  io.report(exit_code, "buried: {system.unquoted_line(message)}")
}

fn main() -> u8 {
  options = cli.read<Options>("buried") catch e { return cli.report(e) }
  found = survey(options) catch failure {
    return match failure {
      io.Error(e) => report_error(2, e.unquoted())
      scan.Refused(refused) => report_error(2, "{refused.path}: {refused.reason}")
    }
  }

  io.with_stdout(print => print(found.text())) catch e {
    return report_error(3, "the output is incomplete: {e.text()}")
  }

  0
}
