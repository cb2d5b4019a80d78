// The command's other tests are in scenes/, by subject.
import tasks
import server/scenarios { CommandResult, run_command }
import ./scenes/helpers {
  changes_csv, example_report, inputs, tariff_json, trays_csv, with_example,
}

test "the example is amended" with scenarios {
  with_example(() => {
    expect run_command(inputs) == CommandResult { stdout: example_report }
  })
}

fn amend_texts(texts: [Text]) -> Text {
  tariff = read_tariff(texts[0])
  (amendment, account) =
    amend_with_account(tariff, sheets.read_trays(texts[1]), sheets.read_changes(texts[2]))
  report(amendment, account)
}

test "damaged input is amended or refused, and never panics or hangs" (
  position: u16,
  new_byte: u8?,
) {
  var texts: List<Text> = [tariff_json, trays_csv, changes_csv]
  edit text = texts[each(0..3)]
  var bytes = copy text.bytes
  at = Int(position) % bytes.size
  if new_byte is some(byte) { bytes[at] = byte } else { bytes.truncate(at) }
  text = bytes.utf8_lossy()

  _ = tasks.isolated(limits: tasks.Limits { cpu: :total(1s), memory: 1 << 28 }, () => {
    amend_texts(texts) catch _ { "refused" }
  })
}
