// Runs the steps of a survey in their order, from the options to the report.
import file_trees
import ./fates
import ./final_tree { FinalTree }
import ./findings
import ./layer_folders { LayerFolder, check_unchanged }
import ./options { Options, read_pricing }
import ./path_table { PathId, root }
import ./pricing { Pricing }
import ./privileges
import ./proposal
import ./repeats
import ./report { Report }
import ./scan
import ./stack { Stack }

// No layer has a folder at this path, which is as the user gave it.
pub data NoFolder { path: Text }

// Returns the folder to report on.
fn choose_folder(stack: Stack, written: Text?) -> PathId {
  path = written else return root
  stack.find_folder(path) else fail NoFolder { path }
}

// Whether a report's rows and findings are right for the folder `under`, which it names unless it's
// about the whole tree, and its proposal is right for all of `stack`.
spec fn is_right(found: Report, stack: Stack, under: PathId, priced_by: Pricing?) -> Bool {
  (if found.under is some(path) {
    path.bytes == stack.paths.spelling(under)
  } else {
    under == root
  })
    and report.are_rows_of(stack, under, found.layers)
    and findings.are_buried(stack, under, found.buried_files, found.hidden_folders)
    and (every repeat in found.repeated_files { repeat.lies_under(stack, under) })
    and match priced_by {
      none => found.proposal is none
      some(prices) => found.proposal is some(proposed) and proposed.is_right_for(stack, prices)
    }
}

pub fn run(options: Options) -> Report {
  claim if succeeds {
    any read_pricing(_) returned priced_by {
      any scan.read_stack(_, _) returned stack {
        any choose_folder(_, _) returned under { is_right(result, stack, under, priced_by) }
      }
    }
  }

  claim if succeeds { (result.under is none) == (options.under is none) }

  // Only the chosen folder is checked for repeats.
  claim before repeats.find_repeats(_, _, _, checked) { choose_folder(_, _) returned checked }

  // There's no report unless the layers are found unchanged, after all else has been read from
  // them.
  claim if succeeds { check_unchanged returned _ }
  claim before scan.read_stack(_, _) { check_unchanged never called }
  claim before repeats.find_repeats(_, _, _, _) { check_unchanged never called }

  // Only the user's word lets a survey go on past attributes that it can't see.
  claim if succeeds and not options.unprivileged {
    privileges.check_trusted returned _ and file_trees.open_entry never failed
  }

  priced_by = read_pricing(options)
  if not options.unprivileged { privileges.check_trusted() }
  var folders = options.layers.map(layer => LayerFolder.open(layer.path()))
  stack = scan.read_stack(edit folders, options.unprivileged)
  under = choose_folder(stack, options.under)
  followed = fates.follow(stack)
  repeated = repeats.find_repeats(stack, followed, folders, under)
  names = folders.map(folder => folder.top.name)
  check_unchanged(folders)
  tree = FinalTree(stack)
  buried = findings.find_buried(stack, followed, tree, options.large.bytes, under)
  Report {
    under: options.under.map(_ => stack.paths.spell(under)),
    layers: report.layer_rows(stack, tree, under, names),
    repeated_files: repeated.found,
    not_compared: repeated.unreadable,
    hidden_folders: buried.folders,
    buried_files: buried.files,
    proposal: priced_by.map(prices => proposal.propose(stack, followed, prices)),
  }
}
