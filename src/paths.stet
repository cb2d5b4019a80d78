// Checks where the command is asked to write, before anything is read or written.
import file_details
import io

pub type PathProblem =
  | clash(reason: LogLine)  // An output would replace an input, or the other output.
  | bad_input(io.Error)     // A name can't even be looked up, as when it's a link to itself.
  | bad_output(io.Error)

pub fn check_outputs(inputs: [Path], save: Path?, account: Path?) {
  clash = find_clash(inputs, save, account) catch e {
    // A comparison stops at the first bad name, so the error may be about an output though an input
    // is bad too. The input is then to blame, as it would be with no outputs.
    fail if inputs.all(input => can_look_up(input)) {
      PathProblem.bad_output(e)
    } else {
      PathProblem.bad_input(e)
    }
  }

  if clash is some(reason) { fail PathProblem.clash(reason) }
}

// A file that's merely missing can be looked up.
fn can_look_up(path: Path) -> Bool {
  _ = io.stat(path) catch _ { return false }
  true
}

fn find_clash(inputs: [Path], save: Path?, account: Path?) -> LogLine? {
  if would_replace(inputs, save) { return "--save is one of the inputs" }
  if would_replace(inputs, account) { return "--account is one of the inputs" }
  if is_same_output(try save, try account) { return "--account is the same file as --save" }
  none
}

// An input is never replaced. It's the record of what was paid for, and a second run on the
// repacked trays would add the same pages again.
fn would_replace(inputs: [Path], output: Path?) -> Bool {
  out = output else return false
  inputs.any(input => io.is_same_file(input, out))
}

// `is_same_file` only knows files that exist. Two paths that are each within the other lead to the
// same place, even if nothing is there yet. A save would follow a link to such a place too.
fn is_same_output(first: Path, second: Path) -> Bool {
  if io.is_same_file(first, second) { return true }
  one = file_details.resolve_link(first)
  other = file_details.resolve_link(second)
  io.is_within(one, other) and io.is_within(other, one)
}
