// The command line, and the way of pricing a plan that it asks for.
import cli
import io
import settings { SizeBase }
import ./history { History, is_whole }
import ./percent { Hundredths, Percent }
import ./pricing { Pricing }
import ./releases
import ./stack { ByteCount }

// Surveys a stack of folder layers, given from the bottom up, for data that one layer ships and
// another hides.
pub data Options {
  layers: Layers,
  // past releases, oldest first: on each line a name, then a word for each layer, such as a digest
  history: cli.File?,
  // the percentages of updates that come from one release back, two back and so on, as in 70,20,10
  behind: Percents?,
  // for each layer, the percentage of updates that rebuild it, as in 2,12.5,100
  rebuilt: Percents?,
  installs: Percent?,  // the percentage of downloads that are first installs, and take every layer
  under: Text?,        // give the totals and findings of just this folder, as in /srv/maps
  // list a hidden folder from this size up, as in 500K or 2G
  large: Amount = Amount { bytes: 1 << 20 },
  top: Size = 10,  // how many findings to list of each kind
  json: Bool,      // print JSON, with every finding and all that each combined layer holds
  // take your word that no attribute which the survey can't see is one of overlayfs's
  unprivileged: Bool,
}
  where history is none or rebuilt is none, "give --history or --rebuilt, but not both",
    rebuilt is none or rebuilt?.list.size == layers.size,
    "--rebuilt needs one percentage for each layer",
    installs is none or history is not none or rebuilt is not none,
    "--installs needs --history or --rebuilt",
    behind is none or history is not none, "--behind needs --history",
    behind is not some(shares) or is_whole(shares.list), "--behind has to add up to 100"

pub type Layers = List<cli.File> where it.size > 0

pub Options is cli.Cli {
  layers as "LAYER",
  history as "--history FILE",
  behind as "--behind PERCENTS",
  rebuilt as "--rebuilt PERCENTS",
  installs as "--installs PERCENT",
  under as "--under PATH",
  large as "--large SIZE"
}

pub data Amount { bytes: ByteCount }

pub Amount is Shown, FromText {
  misfit = "must be a size, such as 4096, 500K or 2G"

  fn text(self) -> Text { "{@bytes}" }
  fn read(text: Str) -> Amount? {
    Amount { bytes: try ByteCount.of(try SizeBase.binary.parse_size(text)) }
  }
}

pub data Percents { list: List<Percent> }

pub Percents is Shown, FromText {
  misfit = "must be percentages from 0 to 100, with up to two decimals and commas between"

  fn text(self) -> Text { @list.map(percent => percent.text()).join(",") }

  fn read(text: Str) -> Percents? {
    var list = List<Percent>()
    for part in text.split(',') { list.push(try Percent.of(try Hundredths.read(part))) }
    Percents { list }
  }
}

// Whether there's a plan just if the options ask for one, and it's priced by their percentages.
spec fn is_asked_for(priced_by: Pricing?, options: Options) -> Bool {
  prices = priced_by else return options.history is none and options.rebuilt is none
  prices.installs == (options.installs else 0) and match prices.updates {
    :rates(percents) => options.rebuilt is some(rebuilt) and percents == rebuilt.list
    :history(past) => options.history is not none and match options.behind {
      none => past.behind.size == 1
      some(shares) => past.behind == shares.list
    }
  }
}

pub fn read_pricing(options: Options) -> Pricing? {
  claim if succeeds { is_asked_for(result, options) }

  installs = options.installs else 0
  if options.rebuilt is some(rebuilt) { return Pricing { updates: :rates(rebuilt.list), installs } }

  file = try options.history
  past = History {
    releases: releases.parse(file.text(), io.read_text(file.path()), options.layers.size),
    behind: options.behind?.list else [100],
  }

  Pricing { updates: :history(past), installs }
}
