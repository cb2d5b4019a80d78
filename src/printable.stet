// The command takes only names that the report can print as they are. It would print a control
// character as U+FFFD, and staff couldn't tell two such ids apart.
import ./postage/areas { Name }
import ./postage/tariff { Terms }

pub type Printable = Name
  where is_printable(it), "can't have a control character, a line break or a direction mark"

const plain_ascii = ascii_set_where(c => c is ' '..='~')

// Nearly every name is plain ASCII, which needn't be decoded.
fn is_printable(name: Str) -> Bool {
  name.bytes.skip(0, plain_ascii) == name.size or not name.chars.any(c => c.is_unsafe_to_print())
}

pub data Unprintable { name: Text }

pub Unprintable is Shown {
  fn text(self) -> LogLine {
    "{@name} has a control character, a line break or a direction mark"
  }
}

// An area's level and parent aren't checked, since each has to be one of these names.
pub fn check_names(terms: Terms) {
  names =
    terms.levels.map(level => level.name) + terms.areas.flat_map(area => [area.name] + area.codes)
  if names.first_where(name => not is_printable(name)) is some(name) { fail Unprintable { name } }
}
