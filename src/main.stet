// The command line: reads the layers, and prints the report.
import cli
import file_trees
import io
import settings { SizeBase }
import system
import ./fates
import ./findings
import ./plan { Hundredths, Percent }
import ./privileges
import ./proposal
import ./repeats
import ./report { Report }
import ./scan
import ./stack { ByteCount, Stack }

// Surveys a stack of folder layers, given from the bottom up, for data that one layer ships and
// another hides.
data Options {
  layers: Layers,
  rebuilt: Rates?,  // for each layer, the percentage of updates that rebuild it, as in 2,12.5,100
  installs: Percent?,  // the percentage of downloads that are first installs, and take every layer
  // list a hidden folder from this size up, as in 500K or 2G
  large: Amount = Amount { bytes: 1 << 20 },
  top: Size = 10,  // how many findings to list of each kind
  json: Bool,      // print JSON, with every finding and all that each combined layer holds
  // take your word that no attribute which the survey can't see is one of overlayfs's
  unprivileged: Bool,
}
  where rebuilt is none or rebuilt?.percents.size == layers.size,
    "--rebuilt needs one percentage for each layer",
    installs is none or rebuilt is not none, "--installs needs --rebuilt"

type Layers = List<cli.File> where it.size > 0

Options is cli.Cli {
  layers as "LAYER",
  rebuilt as "--rebuilt PERCENTS",
  installs as "--installs PERCENT",
  large as "--large SIZE"
}

data Amount { bytes: ByteCount }

Amount is Shown, FromText {
  misfit = "must be a size, such as 4096, 500K or 2G"

  fn text(self) -> Text { "{@bytes}" }
  fn read(text: Str) -> Amount? {
    Amount { bytes: try ByteCount.of(try SizeBase.binary.parse_size(text)) }
  }
}

data Rates { percents: List<Percent> }

Rates is Shown, FromText {
  misfit = "must be percentages from 0 to 100, with up to two decimals and commas between"

  fn text(self) -> Text { @percents.map(percent => percent.text()).join(",") }

  fn read(text: Str) -> Rates? {
    var percents = List<Percent>()
    for part in text.split(',') { percents.push(try Percent.of(try Hundredths.read(part))) }
    Rates { percents }
  }
}

// Whether a report's rows, findings and proposal are right for `stack`.
spec fn is_right(found: Report, stack: Stack, options: Options) -> Bool {
  report.are_rows_of(stack, found.layers)
    and findings.are_buried(stack, found.buried_files, found.hidden_folders)
    and match options.rebuilt {
      none => found.proposal is none
      some(rates) => found.proposal is some(proposed)
        and proposed.is_right_for(stack, rates.percents, options.installs else 0)
    }
}

fn survey(options: Options) -> Report {
  claim if succeeds {
    any scan.read_stack(_, _) returned stack { is_right(result, stack, options) }
  }

  // Only the user's word lets a survey go on past attributes that it can't see.
  claim if succeeds and not options.unprivileged {
    privileges.check_trusted returned _ and file_trees.open_entry never failed
  }

  if not options.unprivileged { privileges.check_trusted() }
  folders = options.layers.map(layer => io.Folder.open_to_read(layer.path()))
  stack = scan.read_stack(folders, options.unprivileged)
  followed = fates.follow(stack)
  buried = findings.find_buried(stack, followed, options.large.bytes)
  repeated = repeats.find_repeats(stack, followed, folders)
  Report {
    layers: report.layer_rows(stack, folders.map(folder => folder.name)),
    repeated_files: repeated.found,
    not_compared: repeated.unreadable.map(e => e.unquoted()),
    hidden_folders: buried.folders,
    buried_files: buried.files,
    proposal: options.rebuilt.map(
      rates => proposal.propose(stack, followed, rates.percents, options.installs else 0)
    ),
  }
}

// Prints the message on standard error, with any control characters escaped, and returns the code.
fn report_error(exit_code: u8, message: Str) -> u8 {
  io.report(exit_code, "buried: {system.unquoted_line(message)}")
}

fn main() -> u8 {
  // The survey changes nothing on the disk.
  claim never uses files except [files.read]

  // There's no report unless the survey succeeded.
  claim before io.with_stdout(_) { survey returned _ }

  options = cli.read<Options>("buried") catch e { return cli.report(e) }
  found = survey(options) catch failure {
    return match failure {
      io.Error(e) => report_error(2, e.unquoted())
      privileges.Lack(lack) => report_error(2, lack.message())
      scan.Refused(refused) => report_error(2, "{refused.path}: {refused.reason}")
    }
  }

  output = if options.json { found.json() } else { found.text(options.top) }
  io.with_stdout(print => print(output)) catch e {
    return report_error(3, "the output is incomplete: {e.text()}")
  }

  for reason in found.not_compared { _ = report_error(1, "not checked for a repeat: {reason}") }
  if found.not_compared.is_empty() { 0 } else { 1 }
}
