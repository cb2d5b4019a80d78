#!/usr/bin/env python3
# Accounts for 20,000 changes to a million letters, and checks every row, both tables, the fee and
# the time.
import random
from decimal import ROUND_HALF_UP, Decimal
from harness import (BOTH_OUTPUTS, areas_for, example_tariff, level_of, postal_codes, read_rows,
                     run_program, write_changes, write_tariff, write_trays)

LETTERS, CHANGES, FEE_PERCENT, MOST_SECONDS = 1_000_000, 20_000, 10, 10
CODES = postal_codes(2000)
TARIFF = {**example_tariff(minimum=150, letters=500, weight=11000), "areas": areas_for(CODES),
          "withdrawal_fee_percent": FEE_PERCENT}
PRICES = {level["name"]: [Decimal(str(price)) for price in level["prices"]]
          for level in TARIFF["levels"]}


def price(area, grams):
    return PRICES[level_of(area)][sum(grams > step for step in TARIFF["weight_steps"])]


def to_cents(amount):
    return amount.quantize(Decimal("0.01"), ROUND_HALF_UP)


def make_mailing():
    rows = []
    while len(rows) < LETTERS:
        tray, code, count = f"T{len(rows)}", random.choice(CODES), random.choice([150, 500])
        rows += [(tray, code, f"{tray}-{at}", code, 20) for at in range(count)]
    return rows


def make_change(letter):
    return random.choice([(letter, "withdraw", ""), (letter, "readdress", random.choice(CODES)),
                          (letter, "add_pages", random.randint(1, 9))])


def expected_rows(before, after):
    ends = {letter: (tray, area, code, float(grams)) for tray, area, letter, code, grams in after}
    for tray, area, letter, _, grams in before:
        paid = price(area, grams)
        if letter in ends:
            new_tray, new_area, code, new_grams = ends[letter]
            reweighed = price(area, new_grams)
            cause = "repacking" if code == area else "address"
            steps = [("pages", paid, reweighed), (cause, reweighed, price(new_area, new_grams))]
        else:
            new_tray, steps = "", [("withdrawn", paid, 0)]
        yield from ((letter, tray, new_tray, cause, old, new, new - old)
                    for cause, old, new in steps if old != new)


def subtotal(amounts):
    return [f"{len(amounts):,}", f"{sum(amounts):,.4f}"]


def check(before, after, account, report):
    rows = list(expected_rows(before, after))
    assert account == [[*row[:4], *(f"{money:.4f}" for money in row[4:])] for row in rows]

    by_cause = {"withdrawn": [], "pages": [], "address": [], "repacking": []}
    by_tray = {}
    for _, tray, _, cause, _, _, amount in rows:
        by_cause[cause].append(amount)
        if cause == "repacking":
            by_tray.setdefault(tray, []).append(amount)
    assert all(by_cause.values())

    exactly_paid = sum(price(area, grams) for _, area, _, _, grams in before)
    change = sum(row[6] for row in rows)
    total = to_cents(exactly_paid + change) - to_cents(exactly_paid)
    causes, trays, summary = ([line.split() for line in section.splitlines()]
                              for section in report.split("\n\n")[2:])
    assert causes[2:-2] == [[cause, *subtotal(amounts)] for cause, amounts in by_cause.items()]
    assert causes[-2:] == [["rounding", f"{total - change:.4f}"], ["Total", f"{total:,.4f}"]]

    labels = {row[0]: row[1] for row in before}
    assert trays[2:] == [[tray, labels[tray], *subtotal(by_tray[tray])]
                         for tray in sorted(by_tray, key=lambda tray: -sum(by_tray[tray]))]

    fee = to_cents(-sum(by_cause["withdrawn"]) * FEE_PERCENT / 100)
    assert summary[1] == ["Withdrawal", "fee", f"{fee:,}"]
    words = ["Balance", "due"] if total + fee > 0 else ["Refund"]
    assert summary[3] == [*words, f"{abs(total + fee):,}"]


random.seed(1)
before = make_mailing()
write_tariff(TARIFF)
write_trays(before)
write_changes(make_change(row[2]) for row in random.sample(before, CHANGES))

report, seconds = run_program(*BOTH_OUTPUTS)
print(f"{CHANGES:,} changes: {seconds:.1f} s")
check(before, read_rows("out.csv"), read_rows("account.csv"), report)
assert seconds < MOST_SECONDS
