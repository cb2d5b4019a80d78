#!/usr/bin/env python3
# Checks that a large tariff doesn't slow down a million letters. Each run is compared with one whose
# areas share a level, so the machine's own speed doesn't matter.
import json, os, resource, subprocess

SLOWEST = 3  # A run may take this many times as long as the one with a small tariff.
CODES = [f"{at:05}" for at in range(5000)]
OUTPUTS = ["--save", "out.csv", "--account", "account.csv"]
ENDING = ["Already paid 871,600.00", "Refund 0.59"]

with open(os.path.join(os.path.dirname(__file__), "../example/tariff.json")) as file:
    EXAMPLE = json.load(file)


# `level_of` is given an area's code, and returns the name of its level.
def tariff_with(level_of):
    levels = [{**EXAMPLE["levels"][0], "name": name, "minimum": 150}
              for name in dict.fromkeys(map(level_of, CODES))]
    areas = [{"name": code, "level": level_of(code), "parent": "mixed", "codes": [code]}
             for code in CODES]
    return {**EXAMPLE, "tray": {"letters": 400, "weight": 20000},
            "levels": EXAMPLE["levels"][2:] + levels, "areas": EXAMPLE["areas"][:1] + areas}


# Returns the processor time, and the amounts on the report's last two lines.
def run(tariff, options):
    with open("tariff.json", "w") as file:
        json.dump(tariff, file)
    start = resource.getrusage(resource.RUSAGE_CHILDREN)
    command = [os.environ["PROGRAM"], "tariff.json", "trays.csv", "changes.csv", *options]
    report = subprocess.run(command, check=True, stdout=subprocess.PIPE, text=True).stdout
    end = resource.getrusage(resource.RUSAGE_CHILDREN)
    seconds = end.ru_utime + end.ru_stime - start.ru_utime - start.ru_stime
    return seconds, [" ".join(line.split()) for line in report.splitlines()[-2:]]


def compare(tariffs, options):
    baseline, printed = run(tariff_with(lambda _: "5-digit"), options)
    assert printed == ENDING, printed
    for name, tariff in tariffs.items():
        seconds, printed = run(tariff, options)
        print(name, *options, f"took {seconds:.1f} s, against {baseline:.1f} s", flush=True)
        assert printed == ENDING, printed
        assert seconds < SLOWEST * baseline


with open("trays.csv", "w") as file:
    file.write("tray,area,letter,postal_code,weight\n")
    file.writelines(f"T{code},{code},{code}-{at},{code},{20 + at % 3 * 20}\n"
                    for code in CODES for at in range(200))
with open("changes.csv", "w") as file:
    file.write("letter,change,detail\n00000-0,withdraw,\n")

own_levels = {"a level for each area": tariff_with(lambda code: code)}
for options in [], OUTPUTS:
    compare(own_levels, options)

# None of the tariff's other lists may be searched from end to end for each letter, either.
small = tariff_with(lambda _: "5-digit")
more_levels = [{**small["levels"][1], "name": f"unused {code}"} for code in CODES]
more_steps = [(at + 1) / 1000 for at in range(5000)]
more_codes = [{**area, "codes": [f"{area['name']}-{at:04}" for at in range(10)] + area["codes"]}
              for area in small["areas"][1:]]
compare({
    "levels that aren't used": {**small, "levels": more_levels + small["levels"]},
    "thousands of weight steps": {
        **small, "weight_steps": more_steps + small["weight_steps"],
        "levels": [{**level, "prices": [0.5] * len(more_steps) + level["prices"]}
                   for level in small["levels"]]},
    "many codes": {**small, "areas": small["areas"][:1] + more_codes},
}, OUTPUTS)
