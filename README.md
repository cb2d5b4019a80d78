# Letters pulled from mailings

This program works out what to do when letters in a sorted, prepaid bulk mailing are withdrawn,
readdressed or given extra pages. A tray earns a discount only if it holds enough letters for one
area, so a few changes can cost many letters theirs. The program tops up or merges the trays that
fall short. It then gives staff the repacking instructions, an amended postage statement and the
balance or refund, and it can account for every cent of the change in postage.

It's [a library](#the-library), with a small command that drives it.

## Amending a mailing

The command reads three files: the postal service's tariff, the list of the trays that were paid
for, and the changes. Run this in the project's top folder to build it and try the example:

    stet build
    tmp/main example/tariff.json example/trays.csv example/changes.csv --save tmp/repacked.csv

It saves the repacked tray list, and prints this report:

    Repacking instructions
    1. In tray T1, withdraw L02.
    2. In tray T2, readdress L07 to 02134.
    3. In tray T3, add 1 page to L10.
    4. Start tray new-1, labeled mixed.
    5. From tray T2 to tray new-1, move L07.
    6. From tray T3 to tray new-1, move L10.
    7. From tray T2 to tray T1, move the remaining 3 letters.
    8. Relabel tray T1 from 20001 to 200.
    9. Remove the empty tray T2.
    If a tray is full, set its new letters aside until the others have been taken out.

    Amended postage statement
    Level      Weight up to  Letters   Price  Amount
    5-digit              28        5  0.5930  2.9650
    3-digit              28        6  0.6410  3.8460
    full-rate            28        1  0.7800  0.7800
    full-rate            56        1  1.0700  1.0700
    Total                         13          8.6610

    Amended postage  8.66
    Already paid     8.30
    Balance due      0.36

[NOTES.md](NOTES.md) says how trays are repacked.

## The three files

**The tariff** is JSON, as in [example/tariff.json](example/tariff.json). Weights have up to three
decimal places, in any one unit, and prices have up to four.

| Field | What it holds |
|-|-|
| `tray` | The most `letters` and `weight` that a tray can hold |
| `page_weight` | What an extra page adds to a letter |
| `weight_steps` | The most that a letter may weigh at each price, lightest first |
| `levels` | Each sort level's `name`, the `minimum` number of letters in a tray, and its `prices`, one for each weight step |
| `areas` | Each area's `name`, `level`, `parent` and postal `codes` |
| `code_characters` | An optional text with the characters that a `?` stands for, in place of the digits |
| `withdrawal_fee_percent` | The share of the withdrawn letters' postage that the post office keeps, from 0 to 100, with up to two decimal places. It's 0 if it's left out |

The fee counts in the balance or refund, and can turn a refund into a balance due. Unless it comes
to 0.00, the report shows it below the amended postage.

A code may end in `?`s. Each stands for one digit, or if the tariff has `code_characters`, for any
one of just those. Case matters there, a space may be among them, and repeats are harmless. The
tariff is refused if that text is empty, or has a `?`, a control character or anything that isn't
ASCII.

An address belongs to the area whose code matches it with the fewest `?`s, and is also served by
every area above that one. An area with no parent takes whatever is left, so its level's minimum has
to be 1.

**The tray list** is CSV with a row for each letter, as in [example/trays.csv](example/trays.csv).
Its columns are `tray,area,letter,postal_code,weight`, where `area` is the tray's label.

**The changes** are CSV too:

    letter,change,detail
    L02,withdraw,
    L07,readdress,02134
    L10,add_pages,1

In both CSV files, the columns may come in any order, and any others aren't read. Spaces and tabs
around a cell don't count.

Each row of the tray list and the changes has to be on one line. A file is refused if any cell has a
line feed or a carriage return in it, even in the header or a column that isn't read, so a note of
two lines is refused too. The message names the file and the line on which the row begins.

An id, a name or a postal code is refused, in any of the three files, if it has a control character,
a line break or a direction mark, since the report couldn't show it. The message names the file and,
for CSV, the line. The library returns ids exactly, so it doesn't refuse them.

## Options and exit codes

The command has three options, and each may be given once.

- `--save FILE` writes the repacked tray list, which is the one to use for any later changes.
- `--account FILE` writes [the account](#the-account).
- `--paid AMOUNT` settles against the amount on the post office's receipt, in place of the tray
  list's postage.

Neither `--save` nor `--account` may name an input, or the same file as the other.

The amount for `--paid` is digits, with no decimal places or one or two, as in `8`, `8.3` or `8.30`,
from 0 to 999999999999.99. "Already paid" then shows it. If it differs from the tray list's postage,
the report ends with a sentence such as "The tray list comes to 8.30, which is 0.20 less than was
paid." The amount isn't saved.

The command exits with 1 if the input is refused, 2 for a wrong argument or a file that can't be
read, and 3 if the results can't be written.

## The account

`--account` writes a row for each change in a letter's price, as in
[example/account.csv](example/account.csv). `tray` is the one that the letter was paid in,
`new_tray` is where it ends up, and `amount` is the new price less the old. Any cause may lower a
price.

| Cause | The price goes |
|-|-|
| `withdrawn` | From what was paid to 0. It's the letter's only row, and has no `new_tray` |
| `pages` | From what was paid to the price of its new weight, under the label that it was paid under |
| `address` | From that to its amended price, if that label doesn't serve its last address |
| `repacking` | The same, if that label does serve it, even if no change names the letter |

A row whose two prices are equal is left out. Rows go by tray, as first listed, and then by letter,
with a letter's `pages` row first.

The report then has two more tables. "Why the postage changed" adds up each cause. With the
`rounding` of the two statements, they come to the amended postage less the tray list's, even with
`--paid`. "Repacking by tray" adds up each paid tray's `repacking` rows, with the highest amount
first, and ties as the trays were listed. The fee isn't postage, so it's in neither the account nor
these tables.

## Limits

The repacking can miss a discount:
- It favors narrow areas and few moves, and doesn't search for the cheapest possible sort.
- An area's short trays are sure to get the loans that would keep their discount only if its letters
  all weigh the same, as rule 13 in [NOTES.md](NOTES.md) says. One extra page in the area can cost
  some of their letters that discount.

A million letters take about 2 seconds, or about 5 if every one changes, even with thousands of
levels. Some input is slower:
- Hundreds of thousands of tiny trays for one area can take a minute.
- A hierarchy that's a thousand areas deep takes 6.6 seconds for 100,000 letters, against 0.2 for
  one that's five deep.

The files have no totals and no record of earlier changes, so the command may not notice two
mistakes:
- A file may be cut short. A last weight of 25 that's cut to 2 is believed.
- Changes may be run twice. On the saved list, their pages are added again.

The command has these limits too:
- The saved list has only its five columns.
- The report is lost if it's redirected to an output's file.
- Ids that merely look alike are accepted.
- Ids are written exactly, even if a spreadsheet would take one as a formula.

## The library

The library is in src/postage/, and does no input or output. A file in src/ can use it like this:

```stet
import json
import ./postage/amendment { amend }
import ./postage/changes { Change }
import ./postage/mailing { Tray }
import ./postage/tariff { Tariff, Terms }

pub fn pull_letter(tariff_json: Str, trays: [Tray]) -> Text {
  tariff = Tariff(json.decode_strict<Terms>(tariff_json))
  amendment = amend(tariff, trays, [Change { letter: "L02", action: :withdraw }])
  match amendment.settlement {
    :balance_due(amount) => "pay {amount}"
    :refund(amount) => "claim {amount}"
    :nothing_due => "settled"
  }
}
```

`Terms` has the tariff's fields, and may leave out the optional ones too. An `Amendment` also has
the `instructions`, the repacked `trays`, the `paid` and `amended` statements, and the
`withdrawal_fee`.

To settle against a receipt, add its amount, as in `amend(tariff, trays, changes, receipt: 8.50)`.
That's a `Receipt`, from ./postage/statement, and `Receipt.of(amount)` returns none if it's out of
range. The amendment's `already_paid` is that amount, or without one, the `paid` statement's
postage.

`amend_with_account`, in ./postage/account, takes the same arguments, and returns the `Amendment`
and its `Account`. That has the `rows`, the first table's `by_cause`, `rounding` and `total`, and
the second's `repacking_by_tray`.

## What's proved, checked and tested

The proofs cover the library, from the `Terms`, trays, changes and receipt that it's given to the
`Amendment` and `Account` that it returns. They rely on the claims of Stet's standard library, a few
of which are assumed, and on memory not running out.
The main claims are on `amend`, in [src/postage/amendment.stet](src/postage/amendment.stet), and on
`amend_with_account`, in [src/postage/account.stet](src/postage/account.stet).

**Proved of every call:**
- A valid tariff is accepted. That's one whose weight steps rise, whose levels have a price for each
  step, whose codes and `code_characters` are well formed, and that lists no area, level or code
  twice. Each area needs a known level, and its parents have to end at an area whose minimum is 1.
- A tariff with bad `code_characters` is refused.
- Trays are refused if an id is repeated, if a tray has an unknown label or is below its minimum or
  above its capacity, or if a letter is too heavy to mail or in a tray that doesn't serve it.
  Changes are refused if one of them can't be made, as [NOTES.md](NOTES.md) describes.
- Any other trays and changes get an amendment, and an account if it's asked for, as long as all the
  letters would cost under 900 trillion at the tariff's highest price.
- Making a tariff, amending a mailing and accounting for it always end, and never panic.

**Proved of areas and prices:**
- An address belongs to the area that matches it with the fewest `?`s, and is served by just that
  area and those above it. A `?` matches just the tariff's `code_characters`. That those are the
  digits when they're left out is only tested.
- A tray has the minimum and prices of its area's level, and a letter pays the price of the
  lightest step that allows its weight.

**Proved of every amendment:**
- Just the withdrawn letters are removed. Each other letter has its last address and the weight of
  all its extra pages, and is in exactly one tray, which serves it. There are no other letters.
- Every letter's address matches one of the tariff's codes.
- No repacked tray is below its minimum or above its capacity. A tray may be too full partway
  through the instructions, so staff may have to set its new letters aside for a moment.
- A tray with no withdrawn or changed letter is still in use, with the same label. Each of its
  letters is still in a tray with that label, and so has the same price.
- In both statements, every letter has a rate, and is counted once, on the one line for its level
  and weight step. The lines add up to the total, which is rounded to the nearest cent.
- The fee is the tariff's share of the withdrawn letters' prices, rounded once, with halves up. It's
  never more than the tray list's postage, and it's 0 if nothing is withdrawn.
- What was paid, plus the balance or less the refund, is the amended postage plus the fee, and a
  refund is never more than was paid. What was paid is the receipt's amount, if that's given, and
  otherwise the tray list's postage.
- A receipt alters no instruction, tray, statement or fee.
- Following the `instructions` in order withdraws and changes the right letters, leaves each other
  letter in its repacked tray, and leaves just those trays in use, with their labels. No step looks
  for a letter in the wrong tray, or removes a tray that still holds one.

**Proved of every account:**
- The amendment is the same as it would be without the account.
- Each letter's rows add up to its amended price, or 0 if it's withdrawn, less its price paid.
- Each cause has one line, with the count and sum of its rows. With the rounding, which is less than
  a cent either way, those lines come to the amended postage less the tray list's.
- The trays' lines add up to the `repacking` line.

**Proved of the repacking,** by the claims on `repack` and `top_up`:
- A changed tray that still meets every rule is kept, with its label. Each of its remaining letters
  is still in a tray with that label.
- When a tray is topped up to its minimum, it borrows no more than half of that minimum, rounded
  down, from the trays that already meet theirs.

**Also checked on every call.** The repacked trays are audited against the rules on letters,
minimums, capacity and untouched trays. It's proved that they pass, so the audit only matters in a
build whose proofs weren't run, where a wrong answer would panic.

**The rest is only tested:**
- Reading and writing the files, and printing the report. The printed sentences are read back and
  followed, on random mailings and on ones of 200,000 letters.
- That each line of a CSV file that isn't empty is read as a row of its own, or the file is refused.
- That the command refuses the ids, names and postal codes that it couldn't print.
- That an instruction names no unknown letter, that a tray is started before letters are moved to
  it, and the count in "move the remaining 3 letters".
- That letters keep any discount when the changes leave their tray breaking a rule. The proofs would
  allow all of that tray's letters to go at the full rate. Tests check that letters don't move to a
  broader area past a tray with room for them, or when they could make a tray of their own.
- That an area's undersized groups keep their discount when loans within the limit would do for them
  all, and its letters all weigh the same. That's tried on one group at minimums of up to 1,001, and
  on up to six at minimums of up to 201.
- That a tray otherwise borrows nothing if letters that need a new tray would do.
- The account's details: each row's cause, trays and two prices, each tray's own line, the order of
  the rows and lines, and that a row with equal prices is left out. They're compared with a plain
  model, on random mailings and on one of a million letters.
- That a fee alters no instruction, tray, statement or row, and that it's 0 when it's left out.
- Reading the amount that `--paid` gives, and that a receipt alters nothing in the account.
- That `--save` and `--account` never replace an input or each other's file.
- The exit codes, and that a repeated option is refused.
- The time that a repacking or an account takes, with a small tariff or a large one.
- That each other kind of bad tariff is refused, the reason that a refusal gives, and the order of a
  statement's lines.

To check it all, run `stet prove --thorough`, and then `stet test --thorough --scripts`. A module's
tests are beside it, and the whole command's are in src/scenes/. The scripts in test/ run the built
program, on real links and on large mailings.
