# Reviews

## 2027-01-08, at 1db8fdc

One bug was found, and it's about speed. No wrong tray, instruction or amount was found.

### What was tried
- 20,000 random mailings went through the built command, with random hierarchies, minimums, prices,
  fees and receipts. A separate model checked the saved trays, the printed instructions, rule 9 of
  NOTES.md, each row of the account and the settlement. They all agreed.
- Odd files: byte order marks, line endings, quotes, missing or repeated columns, odd numbers, the
  same content twice, files cut short, and ids with nearly every Unicode character.
- Odd arguments: spellings of `--paid`, pipes, links, outputs that lead to an input or to each
  other, and an output that can't be written.
- About 20 shapes of mailing with around a million letters, with up to 90,000 areas or 200 weight
  steps.

### Bug: a million letters in small trays can take 35 seconds
**Input.** The example's tariff, and 231,000 trays labeled 20001, whose letters are all for 20001.
The trays take turns to hold five letters that weigh 15, four that weigh 37, and four that weigh 30.
Two letters are withdrawn from each tray of the last kind. This writes the two files:

```python
with open("trays.csv", "w") as trays, open("changes.csv", "w") as changes:
    trays.write("tray,area,letter,postal_code,weight\n")
    changes.write("letter,change,detail\n")
    for tray in range(231_000):
        count, weight = [(5, 15), (4, 37), (4, 30)][tray % 3]
        for at in range(count):
            trays.write(f"T{tray},20001,{tray}-{at},20001,{weight}\n")
            if weight == 30 and at < 2:
                changes.write(f"{tray}-{at},withdraw,\n")
```

**The right answer.** A report in a few seconds. README.md says that a million letters take about 2,
or about 5 if every one changes. With 20 in place of the 15, the same run takes 2.5.

**What it did.** It gave the same refund, but took 35 seconds. A quarter of the trays took 3, and
half took 11, so the time grows nearly with the square of their number. Similar mailings, with the
three kinds in random order and with `--save` and `--account`, took 45 and 55 seconds.

It takes a great many small trays for one area. A like mixture took 10 seconds with a minimum of 10,
and under 3 with a minimum of 150.

### For the owner to decide
None of these breaks a rule, but each could hurt a user. They use the example's files, unless they
say otherwise.

1. **The saved list drops the columns that aren't read.** A tray list with an `addressee` column is
   accepted, and `--save` writes it back without that column, and without a warning. README.md says
   to use the saved list from then on. Should it keep such columns?
2. **The report can be lost.** `--save out > out` exits with 0, and leaves only the tray list in
   `out`. The instructions and the balance are gone until it's run again. Should that be refused?
3. **Two ids can still print alike.** Rename L10 to `L09` followed by a zero-width space, U+200B, and
   withdraw it. Staff read "In tray T3, withdraw L09.", and T3 has another L09, so they may pull the
   wrong letter. A soft hyphen and U+FEFF are accepted too. Should these be refused?
4. **With `--paid`, the account doesn't explain the whole balance.** With `--paid 8.50 --account
   FILE`, its total is 0.3600, and 0.16 is due. This is the open question in NOTES.md.
5. **A tray may be too full partway through the instructions,** as when two full trays swap a letter.
   The report tells staff to set letters aside, but a caller of the library gets just the steps.

The owner has already accepted these gaps. Here is what they cost, with no warning:
- **A file that's cut short.** Add a page to L14, and 0.48 is due. With the tray list's last weight
  cut from 25 to 2, nothing is due, and T3 is left over its weight limit.
- **Changes that are run twice.** Add a page to L01, and nothing is due. Run that again on the saved
  list, and 0.28 is.
- **A discount that more handling would save.** With a minimum of 150, withdraw one letter from a
  3-digit tray of 150. The other 149 go at the full rate, and 20.07 is due, though a 5-digit tray
  serves them all and has room. Beside a tray of 500 with the same label, withdrawing 75 letters
  from a 5-digit tray of 150 refunds 44.47, and withdrawing 76 refunds only 31.23.
