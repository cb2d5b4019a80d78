#!/usr/bin/env python3
# Checks that a large tariff doesn't slow down a million letters. Each run is compared with one whose
# areas share a level, so the machine's own speed doesn't matter.
from harness import (BOTH_OUTPUTS, example_tariff, run_program, write_changes, write_tariff,
                     write_trays)

SLOWEST = 3  # A run may take this many times as long as the one with a small tariff.
CODES = [f"{at:05}" for at in range(5000)]
ENDING = ["Already paid 871,600.00", "Refund 0.59"]
BASE = example_tariff(minimum=150, letters=400, weight=20000)


# `level_of` is given an area's code, and returns the name of its level.
def tariff_with(level_of):
    levels = [{**BASE["levels"][0], "name": name} for name in dict.fromkeys(map(level_of, CODES))]
    areas = [{"name": code, "level": level_of(code), "parent": "mixed", "codes": [code]}
             for code in CODES]
    return {**BASE, "levels": BASE["levels"][2:] + levels, "areas": BASE["areas"][:1] + areas}


# Returns the processor time, and the amounts on the report's last two lines.
def run(tariff, options):
    write_tariff(tariff)
    report, seconds = run_program(*options)
    return seconds, [" ".join(line.split()) for line in report.splitlines()[-2:]]


def compare(tariffs, options):
    baseline, printed = run(tariff_with(lambda _: "5-digit"), options)
    assert printed == ENDING, printed
    for name, tariff in tariffs.items():
        seconds, printed = run(tariff, options)
        print(name, *options, f"took {seconds:.1f} s, against {baseline:.1f} s", flush=True)
        assert printed == ENDING, printed
        assert seconds < SLOWEST * baseline


write_trays((f"T{code}", code, f"{code}-{at}", code, 20 + at % 3 * 20)
            for code in CODES for at in range(200))
write_changes([("00000-0", "withdraw", "")])

own_levels = {"a level for each area": tariff_with(lambda code: code)}
for options in [], BOTH_OUTPUTS:
    compare(own_levels, options)

# None of the tariff's other lists may be searched from end to end for each letter, either.
small = tariff_with(lambda _: "5-digit")
more_levels = [{**small["levels"][1], "name": f"unused {code}"} for code in CODES]
more_steps = [(at + 1) / 1000 for at in range(5000)]
more_codes = [{**area, "codes": [f"{area['name']}-{at:04}" for at in range(10)] + area["codes"]}
              for area in small["areas"][1:]]
compare({
    "levels that aren't used": {**small, "levels": more_levels + small["levels"]},
    "thousands of weight steps": {
        **small, "weight_steps": more_steps + small["weight_steps"],
        "levels": [{**level, "prices": [0.5] * len(more_steps) + level["prices"]}
                   for level in small["levels"]]},
    "many codes": {**small, "areas": small["areas"][:1] + more_codes},
}, BOTH_OUTPUTS)
