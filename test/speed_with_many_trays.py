#!/usr/bin/env python3
# Checks that repacking stays quick when one area has a great many trays. Each run is compared with
# one that changes every letter but moves none, so the machine's own speed doesn't matter.
import random
from harness import example_tariff, run_program, write_changes, write_tariff, write_trays

SLOWEST = 4  # A run may take this many times as long as the one that moves nothing.
WITHDRAW, TWO_PAGES = ("withdraw", ""), ("add_pages", 2)


def readdress(code):
    return ("readdress", code)


# `change` is given a letter's place in its tray, and returns none to leave it alone.
def seconds_for(trays, change):
    write_changes((f"{tray}-{at}", *action) for tray, weights in enumerate(trays)
                  for at in range(len(weights)) if (action := change(at)))
    return run_program().seconds


def run(name, capacity, minimum, trays, changes):
    write_tariff(example_tariff(minimum, letters=capacity, weight=minimum * 60))
    write_trays((f"T{tray}", "20001", f"{tray}-{at}", "20001", grams)
                for tray, weights in enumerate(trays) for at, grams in enumerate(weights))
    baseline = seconds_for(trays, lambda _: readdress("20001"))
    for what, change in changes.items():
        seconds = seconds_for(trays, change)
        print(f"{name}, {what}: {seconds:.1f} s, against {baseline:.1f} s", flush=True)
        assert seconds < SLOWEST * baseline


run("a million uneven letters", 400, 150, [[30, 90] * 75] * 6667,
    {"all readdressed": lambda _: readdress("20002")})

# Small trays show any work that grows with the square of their number.
random.seed(1)
WEIGHTS = {
    "light": lambda: [20] * random.randint(4, 8),
    "at the weight limit": lambda: [60] * 4,
    "uneven": lambda: [grams for light in random.choices(range(30, 61), k=2)
                       for grams in (light, 120 - light)],
    "full by count or by weight": lambda: random.choice([[20] * 7, [20] * 8, [60] * 4]),
}
CHANGES = {
    "one withdrawn from each": lambda at: at == 0 and WITHDRAW,
    "all to another area": lambda _: readdress("20002"),
    "all to the broadest area": lambda _: readdress("99999"),
    "all heavier": lambda _: TWO_PAGES,
    "a mixture": lambda _: random.choice([None, WITHDRAW, readdress("20002"), TWO_PAGES]),
}
for name, weights in WEIGHTS.items():
    run(name, 8, 4, [weights() for _ in range(40_000)], CHANGES)
