# Writes the three input files and runs the built program, for the Python scripts in this folder.
import collections, csv, json, os, resource, subprocess

with open(os.path.join(os.path.dirname(__file__), "../example/tariff.json")) as file:
    EXAMPLE = json.load(file)

BOTH_OUTPUTS = ["--save", "out.csv", "--account", "account.csv"]

# The seconds are processor time, so that other tests running beside this one don't count.
Run = collections.namedtuple("Run", "report seconds")


# The example's tariff, with another minimum for both discounts and another size of tray.
def example_tariff(minimum, letters, weight):
    five_digit, three_digit, full_rate = EXAMPLE["levels"]
    levels = [{**five_digit, "minimum": minimum}, {**three_digit, "minimum": minimum}, full_rate]
    return {**EXAMPLE, "tray": {"letters": letters, "weight": weight}, "levels": levels}


def postal_codes(count):
    return [str(20000 + at * 7) for at in range(count)]


def level_of(area):
    return "full-rate" if area == "mixed" else f"{len(area)}-digit"


# An area for each code, one above it for its first three digits, and `mixed` above those.
def areas_for(codes):
    return EXAMPLE["areas"][:1] + [
        {"name": name, "level": level_of(name), "codes": [name.ljust(5, "?")],
         "parent": "mixed" if len(name) == 3 else name[:3]}
        for name in sorted({code[:3] for code in codes}) + codes]


def write_tariff(tariff):
    with open("tariff.json", "w") as file:
        json.dump(tariff, file)


def write_csv(path, header, rows):
    with open(path, "w", newline="") as file:
        writer = csv.writer(file)
        writer.writerow(header.split(","))
        writer.writerows(rows)


def write_trays(rows):
    write_csv("trays.csv", "tray,area,letter,postal_code,weight", rows)


def write_changes(rows):
    write_csv("changes.csv", "letter,change,detail", rows)


def read_rows(path):
    with open(path, newline="") as file:
        return list(csv.reader(file))[1:]


def processor_seconds():
    usage = resource.getrusage(resource.RUSAGE_CHILDREN)
    return usage.ru_utime + usage.ru_stime


def run_program(*options):
    start = processor_seconds()
    command = [os.environ["PROGRAM"], "tariff.json", "trays.csv", "changes.csv", *options]
    report = subprocess.check_output(command, text=True)
    return Run(report, processor_seconds() - start)
