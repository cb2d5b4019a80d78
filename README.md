# Letters pulled from mailings

A library that recalculates prepaid bulk postage when letters are withdrawn, readdressed or given
extra pages, and a small command that drives it. It merges trays that fall below their discount
minimums into broader ones, and returns repacking instructions, an amended postage statement and the
balance or refund.

## The command

    stet build
    tmp/main example/tariff.json example/trays.csv example/changes.csv --save tmp/repacked.csv

That prints [example/report.txt](example/report.txt). `--save` is optional, and writes the repacked
tray list, which is the one to use for any later changes. The command exits with 1 if the input is
refused, 2 for a wrong argument or a file that can't be read, and 3 if the results can't be written.
A million letters take about 3 seconds, even if every one changes.

**The tariff** is JSON, as in [example/tariff.json](example/tariff.json). Weights have up to three
decimal places, in any one unit, and prices have up to four.

| Field | What it holds |
|-|-|
| `tray` | The most `letters` and `weight` that a tray can hold |
| `page_weight` | What an extra page adds to a letter |
| `weight_steps` | The most that a letter may weigh at each price, lightest first |
| `levels` | Each sort level's `name`, the `minimum` number of letters in a tray, and its `prices`, one for each weight step |
| `areas` | Each area's `name`, `level`, `parent` and postal `codes` |

A code may end in `?`s, each of which stands for one character. An address belongs to the area whose
code matches it with the fewest `?`s, and is also served by every area above that one. An area with
no parent takes whatever is left, so its level's minimum has to be 1.

**The tray list** is CSV with a row for each letter: `tray,area,letter,postal_code,weight`. `area` is
the tray's label.

**The changes** are CSV too:

    letter,change,detail
    L02,withdraw,
    L07,readdress,02134
    L10,add_pages,1

## The library

It's in src/postage/, and does no input or output. From a file in src/:

```stet
import json
import ./postage/amendment { amend }
import ./postage/changes { Change }
import ./postage/mailing { Tray }
import ./postage/tariff { Tariff, Terms }

pub fn pull_letter(tariff_json: Str, trays: [Tray]) -> Text {
  tariff = Tariff(json.decode_strict<Terms>(tariff_json))
  amendment = amend(tariff, trays, [Change { letter: "L02", action: :withdraw }])
  match amendment.settlement {
    :balance_due(amount) => "pay {amount}"
    :refund(amount) => "claim {amount}"
    :nothing_due => "settled"
  }
}
```

An `Amendment` also has the `instructions`, the repacked `trays`, and the `paid` and `amended`
statements. [NOTES.md](NOTES.md) says how trays are repacked. That favors narrow areas and
few moves, but doesn't search for the cheapest possible sort.

## What's proved, checked and tested

**Proved,** for every amendment that's returned:
- Before repacking, just the withdrawn letters are removed. Each other letter has its last address,
  and the weight of all its extra pages.
- Both statements charge each letter once, at the rate that was looked up for its tray and weight.
  Their lines add up to their totals, which are rounded to the nearest cent.
- What was paid, plus the balance or less the refund, is the amended postage.

**Checked on every call.** The repacking itself isn't proved. Its answer is audited, and a wrong one
would panic instead of being returned. It's proved that an answer which passes has these properties:
- Every remaining letter is in exactly one tray that serves its address, and there are no others.
- No tray is below its minimum or above its capacity.
- A tray with no withdrawn or changed letter is still in use, with the same label.

**Only tested:**
- The lookups that all of the above rely on: which areas serve a postal code, and a label's minimum
  and prices. So is which line of a statement a letter is counted on.
- That valid input is accepted, and that the repacking passes its audit.
- That following the instructions gives the repacked trays, and that no letter moves to a broader
  area past a tray with room for it.
- Checking the tariff, reading and writing the files, and printing the report.
