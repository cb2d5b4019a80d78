# Reviews

## 2027-01-08, at 1db8fdc

One bug was found, and it's about speed. No wrong tray, instruction or amount was found.

### What was tried
- 20,000 random mailings went through the built command, with random hierarchies, minimums, prices,
  fees and receipts. A separate model checked the saved trays, the printed instructions, rule 9 of
  NOTES.md, each row of the account and the settlement. They all agreed.
- Odd files: byte order marks, line endings, quotes, missing or repeated columns, odd numbers, the
  same content twice, files cut short, and ids with nearly every Unicode character.
- Odd arguments: spellings of `--paid`, pipes, links, outputs that lead to an input or to each
  other, and an output that can't be written.
- About 20 shapes of mailing with around a million letters, with up to 90,000 areas or 200 weight
  steps.

### Bug: a million letters in small trays can take 35 seconds
**Input.** The example's tariff, and 231,000 trays labeled 20001, whose letters are all for 20001.
The trays take turns to hold five letters that weigh 15, four that weigh 37, and four that weigh 30.
Two letters are withdrawn from each tray of the last kind. This writes the two files:

```python
with open("trays.csv", "w") as trays, open("changes.csv", "w") as changes:
    trays.write("tray,area,letter,postal_code,weight\n")
    changes.write("letter,change,detail\n")
    for tray in range(231_000):
        count, weight = [(5, 15), (4, 37), (4, 30)][tray % 3]
        for at in range(count):
            trays.write(f"T{tray},20001,{tray}-{at},20001,{weight}\n")
            if weight == 30 and at < 2:
                changes.write(f"{tray}-{at},withdraw,\n")
```

**The right answer.** A report in a few seconds. README.md says that a million letters take about 2,
or about 5 if every one changes. With 20 in place of the 15, the same run takes 2.5.

**What it did.** It gave the same refund, but took 35 seconds. A quarter of the trays took 3, and
half took 11, so the time grows nearly with the square of their number. Similar mailings, with the
three kinds in random order and with `--save` and `--account`, took 45 and 55 seconds.

It takes a great many small trays for one area. A like mixture took 10 seconds with a minimum of 10,
and under 3 with a minimum of 150.

### For the owner to decide
None of these breaks a rule, but each could hurt a user. They use the example's files, unless they
say otherwise.

1. **The saved list drops the columns that aren't read.** A tray list with an `addressee` column is
   accepted, and `--save` writes it back without that column, and without a warning. README.md says
   to use the saved list from then on. Should it keep such columns?
2. **The report can be lost.** `--save out > out` exits with 0, and leaves only the tray list in
   `out`. The instructions and the balance are gone until it's run again. Should that be refused?
3. **Two ids can still print alike.** Rename L10 to `L09` followed by a zero-width space, U+200B, and
   withdraw it. Staff read "In tray T3, withdraw L09.", and T3 has another L09, so they may pull the
   wrong letter. A soft hyphen and U+FEFF are accepted too. Should these be refused?
4. **With `--paid`, the account doesn't explain the whole balance.** With `--paid 8.50 --account
   FILE`, its total is 0.3600, and 0.16 is due. This is the open question in NOTES.md.
5. **A tray may be too full partway through the instructions,** as when two full trays swap a letter.
   The report tells staff to set letters aside, but a caller of the library gets just the steps.

The owner has already accepted these gaps. Here is what they cost, with no warning:
- **A file that's cut short.** Add a page to L14, and 0.48 is due. With the tray list's last weight
  cut from 25 to 2, nothing is due, and T3 is left over its weight limit.
- **Changes that are run twice.** Add a page to L01, and nothing is due. Run that again on the saved
  list, and 0.28 is.
- **A discount that more handling would save.** With a minimum of 150, withdraw one letter from a
  3-digit tray of 150. The other 149 go at the full rate, and 20.07 is due, though a 5-digit tray
  serves them all and has room. Beside a tray of 500 with the same label, withdrawing 75 letters
  from a 5-digit tray of 150 refunds 44.47, and withdrawing 76 refunds only 31.23.

## 2027-01-08, at 4f12f44

This review looked where the one above didn't. It found one minor bug, again about speed, and no
wrong tray, instruction or amount.

### What was tried
- 6,000 random mailings were run again with their rows and changes shuffled, and again from the saved
  list. The saved list always needed nothing more. In two, the order of the tray list's rows altered
  the balance, which no rule forbids.
- Borrowing, where rule 13 of NOTES.md stops: 4,000 mailings with uneven weights, in which no
  possible loan was missed, and 1,500 with withdrawals from several trays, at a minimum of 150.
- Tariffs with up to 5,000 levels, 100,000 groups that can't be topped up, and ten million letters,
  which took 42 seconds and 5 GB with `--account`.
- Files as an office might make them: Latin-1, UTF-16, decimal commas, inch marks, ditto marks,
  formulas, and repeated, null or misspelled fields in the tariff.
- Repeated options, hard links, devices, a full disk under the report, a replaced file's permissions,
  large negative amounts, and withdrawing every letter.
- The library, from a test, with README.md's example and its ways to give a receipt.

### Bug: a million letters take a minute if each area has its own level
**Input.** Prices and minimums belong to levels, so a tariff that sets them area by area needs a level
for each. This one has 5,000 areas, with a tray of 200 letters for each, and one letter is withdrawn:

```python
import json
AREAS = 5000
levels = [{"name": "full", "minimum": 1, "prices": [0.78, 1.07, 1.36]}]
areas = [{"name": "mixed", "level": "full", "codes": ["?????"]}]
for at in range(AREAS):
    code = f"{at:05}"
    levels.append({"name": code, "minimum": 150, "prices": [0.593, 0.873, 1.153]})
    areas.append({"name": code, "level": code, "parent": "mixed", "codes": [code]})
with open("tariff.json", "w") as tariff:
    json.dump({"tray": {"letters": 400, "weight": 20000}, "page_weight": 4.5,
               "weight_steps": [28, 56, 99], "levels": levels, "areas": areas}, tariff)
with open("trays.csv", "w") as trays, open("changes.csv", "w") as changes:
    trays.write("tray,area,letter,postal_code,weight\n")
    changes.write("letter,change,detail\n0-0,withdraw,\n")
    for tray in range(5000):
        code = f"{tray % AREAS:05}"
        for at in range(200):
            trays.write(f"T{tray},{code},{tray}-{at},{code},{[20, 40, 60][at % 3]}\n")
```

**The right answer.** A refund of 0.59, in a few seconds. README.md says that a million letters take
about 2. If the same 5,000 areas share one level, the run takes 3.

**What it did.** It gave that refund, but took 64 seconds. With 900 areas it took 11, and a like
mailing with 900 levels and 13 weight steps took 33. With 100 levels it took under 4, so an ordinary
tariff isn't affected.

### For the owner to decide
None of these breaks a rule, but each could hurt a user. They use the example's files, unless they
say otherwise.

1. **Ditto marks in a column that isn't read can hide a withdrawal.** With these changes, the command
   exits with 0, refunds 0.81 in place of 1.59, and mails L03:

   ```
   letter,change,detail,reason
   L01,withdraw,,deceased
   L02,withdraw,,"
   L03,withdraw,,"
   ```

   That's valid CSV, in which the two marks quote one cell that holds L03's row. It takes a file
   that's typed by hand, and a lone mark is refused. Should a cell that spans lines get a warning?
2. **Two undersized trays can lose a discount that loans within the limit would keep.** The minimum is
   150, and a tray holds 200 letters and a weight of 6,000. Four trays for 20001 have 150, 150, 200
   and 200 letters that weigh 20. Withdraw 40 from each of the first two. Each could borrow 40, for a
   refund of 47.44. Instead, staff move 90 letters from the second to the first, the other 20 go at
   the full rate, and the refund is 43.70. Should rule 13 cover several trays?
3. **An id that looks like a formula goes into the CSV as it is.** Rename L01 to `=1+1`, and the
   account's row begins `=1+1,T1`, which a spreadsheet would take as a formula. That matters if ids
   come from outside the office. Should such ids be refused, or marked in the account?
4. **A repeated option silently replaces the earlier one.** `--paid 8 --paid 9` settles against 9.00,
   though someone with two receipts might mean 17.00. Should that be refused?
