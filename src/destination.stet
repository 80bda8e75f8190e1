// Saves a result as a whole folder, and guards what was there before.
import error
import file_trees { TreeWriter }
import io
import system
import ./earlier
import ./report { Report }

// `list` is this run's list of incidents, which mustn't be lost with an earlier result.
pub data Destination { folder: Path, replace: Bool, list: Path? }

// The disk failed partway through a replacement, so neither result can be counted on.
pub data Interrupted {}

// The folder appears whole or not at all. It only takes the place of an empty one or, with
// `replace`, of an earlier result. `fill` adds the files, and its answer is returned once they've
// been saved.
pub fn Destination.save<T: Owned>(
  self,
  wanted: Report,
  fill: fn(edit TreeWriter) -> T fails error.Error,
) -> T {
  // An empty folder is left to `allow_empty_target`, which accepts more of them.
  may_replace = @replace and not earlier.is_empty_folder(@folder)
  tree_options = system.TreeOptions {
    max_total_bytes: Size.largest(),
    mode: 0o666,
    allow_empty_target: true,
    replace_target: may_replace,
  }

  var answer: T? = none, replaced: io.Stat? = none
  file_trees.save_tree_with(@folder, tree_options, tree => {
    answer = fill(edit tree)

    // This comes last, so that it sees what was put in the folder while the files were written.
    if may_replace { replaced = earlier.check(@folder, wanted, @list) }
  }) catch error.Error(reason) {
    // Exit code 3 promises that the earlier result is still there, but a save can fail after its
    // swap.
    if replaced is some(found) and not earlier.is_in_place(found, @folder) { fail Interrupted {} }
    fail reason
  }

  answer else panic("a folder is filled before it's saved")
}
