#!/usr/bin/env python3
# Runs the built program on mailings of a real size, and checks the trays that it saves and the
# instructions and postage that it prints. Pass a number of letters to try another size.
import collections, random, re, sys
from harness import (EXAMPLE, areas_for, example_tariff, level_of, postal_codes, read_rows,
                     run_program, write_changes, write_tariff, write_trays)

LETTERS = int(sys.argv[1]) if len(sys.argv) > 1 else 200_000
MINIMUM, CAPACITY, TRAY_GRAMS, PAGE_GRAMS = 150, 400, 9000, 5
STEPS = EXAMPLE["weight_steps"]
MILLS = {level["name"]: [round(price * 1000) for price in level["prices"]]
         for level in EXAMPLE["levels"]}


# Many trays are just at their minimum, and the rest are nearly full by count or by weight.
def make_rows(codes):
    rows = []
    while len(rows) < LETTERS:
        tray, code = f"T{len(rows)}", random.choice(codes)
        area = random.choice([code, code, code, code[:3]])
        count, grams = random.choice([(150, 20), (151, 25), (150, 60), (360, 25), (400, 20)])
        rows += [(tray, area, f"{tray}-{at}", code, grams) for at in range(count)]
    return rows


def postage(rows):
    mills = sum(MILLS[level_of(area)][sum(grams > step for step in STEPS)]
                for _, area, _, _, grams in rows)
    cents = (mills + 5) // 10
    return f"{cents // 100:,}.{cents % 100:02}"


# Carries out the printed sentences, and returns the rows of the trays that result.
def follow(before, report):
    labels = {row[0]: row[1] for row in before}
    held = {tray: {} for tray in labels}
    for tray, _, letter, code, grams in before:
        held[tray][letter] = [code, grams]

    for sentence in re.findall(r"^\d+\. (.*)\.$", report, re.MULTILINE):
        match sentence.replace(",", "").split():
            case ["In", "tray", tray, "withdraw", letter]:
                del held[tray][letter]
            case ["In", "tray", tray, "readdress", letter, "to", code]:
                held[tray][letter][0] = code
            case ["In", "tray", tray, "add", pages, "page" | "pages", "to", letter]:
                held[tray][letter][1] += int(pages) * PAGE_GRAMS
            case ["Start", "tray", tray, "labeled", area]:
                assert tray not in held
                labels[tray], held[tray] = area, {}
            case ["From", "tray", source, "to", "tray", to, "move", "the", "remaining", count, _]:
                assert len(held[source]) == int(count)
                held[to].update(held[source])
                held[source] = {}
            case ["From", "tray", source, "to", "tray", to, "move", *letters]:
                held[to].update({letter: held[source].pop(letter) for letter in letters})
            case ["Relabel", "tray", tray, "from", old_area, "to", new_area]:
                assert labels[tray] == old_area
                labels[tray] = new_area
            case ["Remove", "the", "empty", "tray", tray]:
                assert not held[tray]
                del held[tray]
            case _:
                raise AssertionError(sentence)

    assert all(held.values())
    return {(tray, labels[tray], letter, code, grams)
            for tray, letters in held.items() for letter, (code, grams) in letters.items()}


def check_lines(rows, report):
    counts = collections.Counter((level_of(area), sum(grams > step for step in STEPS))
                                 for _, area, _, _, grams in rows)
    expected = [[level, str(STEPS[step]), f"{count:,}", f"{mills / 1000:.4f}",
                 f"{count * mills / 1000:,.4f}"]
                for level, prices in MILLS.items() for step, mills in enumerate(prices)
                if (count := counts[level, step])]
    table = report.split("\n\n")[1].splitlines()
    assert [line.split() for line in table[2:-1]] == expected


def check(before, changes, after, report):
    letters = {letter: (code, grams) for _, _, letter, code, grams in before}
    for letter, change, detail in changes:
        code, grams = letters.pop(letter)
        if change == "readdress":
            letters[letter] = (detail, grams)
        elif change == "add_pages":
            letters[letter] = (code, grams + detail * PAGE_GRAMS)
    assert len(after) == len(letters)
    assert {letter: (code, grams) for _, _, letter, code, grams in after} == letters

    trays = collections.defaultdict(list)
    for tray, area, _, code, grams in after:
        assert area == "mixed" or code.startswith(area)
        trays[tray, area].append(grams)
    for (_, area), weights in trays.items():
        assert area == "mixed" or len(weights) >= MINIMUM
        assert len(weights) <= CAPACITY and sum(weights) <= TRAY_GRAMS

    changed = {letter for letter, _, _ in changes}
    touched = {row[0] for row in before if row[2] in changed}
    assert all(row[0] in touched or row[:2] in trays for row in before)
    labels = {letter: area for _, area, letter, _, _ in after}
    assert all(tray in touched or labels[letter] == area for tray, area, letter, _, _ in before)

    assert follow(before, report) == set(after)
    check_lines(after, report)
    amended, paid = (line.split()[-1] for line in report.splitlines()[-3:-1])
    assert (amended, paid) == (postage(after), postage(before))


def run(name, code_count, change_count, verbs):
    codes = postal_codes(code_count)
    before = make_rows(codes)
    changes = []
    for row in random.sample(before, change_count):
        verb = random.choice(verbs)
        detail = {"withdraw": "", "readdress": random.choice(codes), "add_pages": 1}[verb]
        changes.append((row[2], verb, detail))
    write_tariff({**example_tariff(MINIMUM, CAPACITY, TRAY_GRAMS), "page_weight": PAGE_GRAMS,
                  "areas": areas_for(codes)})
    write_trays(before)
    write_changes(changes)

    report, seconds = run_program("--save", "out.csv")
    print(f"{name}: {seconds:.1f} s")
    after = [(*row[:4], int(row[4])) for row in read_rows("out.csv")]
    check(before, changes, after, report)


random.seed(1)
every_verb = ["withdraw", "readdress", "add_pages"]
run("hundreds of changes", LETTERS // 500, 900, every_verb)
run("every letter changes", LETTERS // 500, LETTERS, every_verb)
run("every letter in one area gains a page", 1, LETTERS, ["add_pages"])
run("every letter swaps between two areas", 2, LETTERS, ["readdress"])
