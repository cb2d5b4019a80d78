#!/usr/bin/env python3
# Checks that repacking stays quick when one area has a great many trays. Each run is compared with
# one that changes every letter but moves none, so the machine's own speed doesn't matter.
import json, os, random, resource, subprocess

SLOWEST = 4  # A run may take this many times as long as the one that moves nothing.


def write_mailing(capacity, minimum, trays):
    with open(os.path.join(os.path.dirname(__file__), "../example/tariff.json")) as file:
        tariff = json.load(file)
    tariff["tray"] = {"letters": capacity, "weight": minimum * 60}
    for level in tariff["levels"][:2]:
        level["minimum"] = minimum
    with open("tariff.json", "w") as file:
        json.dump(tariff, file)
    with open("trays.csv", "w") as file:
        file.write("tray,area,letter,postal_code,weight\n")
        file.writelines(f"T{tray},20001,{tray}-{at},20001,{grams}\n"
                        for tray, weights in enumerate(trays) for at, grams in enumerate(weights))


# `change` is given a letter's place in its tray, and returns none to leave it alone.
def cpu_seconds(trays, change):
    with open("changes.csv", "w") as file:
        file.write("letter,change,detail\n")
        file.writelines(f"{tray}-{at},{action}\n" for tray, weights in enumerate(trays)
                        for at in range(len(weights)) if (action := change(at)))
    start = resource.getrusage(resource.RUSAGE_CHILDREN)
    subprocess.run([os.environ["PROGRAM"], "tariff.json", "trays.csv", "changes.csv"],
                   check=True, stdout=subprocess.DEVNULL)
    end = resource.getrusage(resource.RUSAGE_CHILDREN)
    return end.ru_utime + end.ru_stime - start.ru_utime - start.ru_stime


def run(name, capacity, minimum, trays, changes):
    write_mailing(capacity, minimum, trays)
    baseline = cpu_seconds(trays, lambda _: "readdress,20001")
    for what, change in changes.items():
        seconds = cpu_seconds(trays, change)
        print(f"{name}, {what}: {seconds:.1f} s, against {baseline:.1f} s", flush=True)
        assert seconds < SLOWEST * baseline


run("a million uneven letters", 400, 150, [[30, 90] * 75] * 6667,
    {"all readdressed": lambda _: "readdress,20002"})

# Small trays show any work that grows with the square of their number.
random.seed(1)
WEIGHTS = {
    "light": lambda: [20] * random.randint(4, 8),
    "at the weight limit": lambda: [60] * 4,
    "uneven": lambda: [grams for light in random.choices(range(30, 61), k=2)
                       for grams in (light, 120 - light)],
    "full by count or by weight": lambda: random.choice([[20] * 7, [20] * 8, [60] * 4]),
}
CHANGES = {
    "one withdrawn from each": lambda at: at == 0 and "withdraw,",
    "all to another area": lambda _: "readdress,20002",
    "all to the broadest area": lambda _: "readdress,99999",
    "all heavier": lambda _: "add_pages,2",
    "a mixture": lambda _: random.choice([None, "withdraw,", "readdress,20002", "add_pages,2"]),
}
for name, weights in WEIGHTS.items():
    run(name, 8, 4, [weights() for _ in range(40_000)], CHANGES)
