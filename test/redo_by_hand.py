#!/usr/bin/env python3
"""Redoes random surveys in exact fractions, from README.md's formulas, and compares every figure
that the built program prints. The proofs count in units and stop short of the report, so this is
what would catch a misplaced decimal point, or a figure on the wrong line."""
import collections
import math
import os
import random
import re
import subprocess
from fractions import Fraction

PLACES = ["bow", "middle", "stern"]
READINGS = [f"{place}_{side}_m" for place in PLACES for side in ["port", "starboard"]]
rng = random.Random(1)


class Outside(Exception):
    """Holds the words that the program's explanation has to have."""


def rounded(number, places):
    size = Fraction(math.floor(abs(number) * 10**places + Fraction(1, 2)), 10**places)
    return size if number >= 0 else -size


def weigh(vessel, table, seen):
    """Returns one visit's column of the report, down to its corrected displacement."""
    length, ends, middle_weight, table_density = vessel.values()
    column, means = [], []
    for place in PLACES:
        port, starboard = seen[f"{place}_port_m"], seen[f"{place}_starboard_m"]
        means.append(rounded((port + starboard) / 2, 6))
        column += [port, starboard, means[-1]]

    bow, middle, stern = means
    mean = rounded((ends * (bow + stern) + middle_weight * middle) / (2 * ends + middle_weight), 6)
    if not table[0][0] <= mean <= table[-1][0]:
        raise Outside("The mean draft is")

    low, high = next(rows for rows in zip(table, table[1:]) if mean <= rows[1][0])
    share = (mean - low[0]) / (high[0] - low[0])
    found = [rounded(a + (b - a) * share, places) for a, b, places in zip(low, high, [6, 3, 4, 6])]
    _, displacement, tonnes_per_cm, lcf = found

    trim = stern - bow
    correction = rounded(trim * lcf / length * 100 * tonnes_per_cm, 3)
    trimmed = displacement + correction
    if not table[0][1] <= trimmed <= table[-1][1]:
        raise Outside("The correction for a trim")

    density = seen["density_t_m3"]
    return column + [
        mean, *low, *high, *found, trim, length, correction, trimmed,
        density, table_density, rounded(trimmed * density / table_density, 3),
    ]


def write_csv(name, header, rows):
    def text(cell):
        return cell if isinstance(cell, str) else f"{float(cell):.6f}"

    with open(name, "w") as file:
        file.write(header + "\n")
        file.writelines(",".join(map(text, row)) + "\n" for row in rows)


def printed_figures(report):
    """Returns the figures on each line of the report's sections that has any."""
    lines = [line for line in report.splitlines() if line.startswith("  ") and "=" not in line]
    rows = [re.findall(r"-?[\d,]+\.\d+", line) for line in lines]
    return [[Fraction(figure.replace(",", "")) for figure in row] for row in rows if row]


def check(vessel, table, before, after):
    """Runs one survey, and returns how it ended."""
    write_csv("vessel.csv", "item,value", vessel.items())
    write_csv("table.csv", "draft_m,displacement_t,tonnes_per_cm,lcf_aft_m", table)
    write_csv("survey.csv", "item,before,after", [(i, before[i], after[i]) for i in before])
    command = [os.environ["PROGRAM"], "vessel.csv", "table.csv", "survey.csv"]
    run = subprocess.run(command, capture_output=True, text=True)

    columns = []
    for visit, seen in [("before", before), ("after", after)]:
        try:
            columns.append(weigh(vessel, table, seen) + [seen["ballast_t"], seen["fuel_t"]])
        except Outside as reason:
            assert (run.returncode, run.stdout) == (1, ""), run
            assert f'"{visit}"' in run.stderr and str(reason) in run.stderr, run
            return str(reason)

    expected = [list(pair) for pair in zip(*columns)]
    displacement, ballast, fuel = [last - first for first, last in expected[-3:]]
    cargo = displacement - ballast - fuel
    expected += [[displacement], [ballast], [fuel], [cargo]]
    assert run.returncode == 0, run
    assert printed_figures(run.stdout) == expected, (run.stdout, expected)
    direction = "discharged" if cargo < 0 else "loaded"
    assert run.stdout.endswith(f"\nCargo {direction}: {float(abs(cargo)):,.3f} t\n"), run.stdout
    return direction


def between(low, high, places):
    return Fraction(rng.randint(int(low * 10**places), int(high * 10**places)), 10**places)


def vessel_of(*values):
    items = ["length_between_marks_m", "end_weight", "middle_weight", "table_density_t_m3"]
    return dict(zip(items, map(Fraction, values)))


def visit_of(*values):
    return dict(zip(READINGS + ["density_t_m3", "ballast_t", "fuel_t"], map(Fraction, values)))


def random_table(size):
    table, draft, displacement = [], Fraction(1, 2), Fraction(300)
    for _ in range(size):
        table.append([draft, displacement, between(5, 12, 2), between(-9, 9, 3)])
        draft += between(0.1, 1, 2)
        displacement += between(50, 900, 1)
    return table


def random_visit(table):
    # Some are near the table's ends, where the refusals are.
    draft = rng.choice([table[0][0], table[-1][0]] + [between(table[0][0], table[-1][0], 2)] * 4)
    places = rng.choice([2, 3, 6])
    readings = [draft + between(-0.3, 0.3, places) for _ in READINGS]
    return visit_of(*readings, between(0.99, 1.03, 4), between(0, 90, 3), between(0, 9, 1))


endings = collections.Counter()
for _ in range(500):
    table = random_table(rng.randint(2, 9))
    weights = rng.choice([(1, 6), (1, 4), (3, 14), ("0.125", "0.75"), (0, 1), (2, 3)])
    vessel = vessel_of(between(20, 120, 2), *weights, rng.choice(["1", "1.025"]))
    endings[check(vessel, table, random_visit(table), random_visit(table))] += 1
assert len(endings) == 4, f"some ending was never tried: {endings}"

# Every number is at the end of its range.
half = Fraction(1, 2)
extreme = [[Fraction(0), 0, 10_000, half], [Fraction(1000), 10**7, 10_000, half]]
vessel = vessel_of(1, "999.999999", 1000, half)
empty, full = visit_of(*[0] * 6, half, 10**7, 10**7), visit_of(*[1000] * 6, 2, 0, 0)
assert check(vessel, extreme, empty, full) == "loaded"
assert check(vessel, extreme, empty, visit_of(0, 0, *[1000] * 4, 2, 0, 0)).startswith("The corr")

# A table has no limit on its rows. This one has a row for each millimetre of 100 m.
long = [[Fraction(mm, 1000), Fraction(mm), 10, 1] for mm in range(100_001)]
vessel = vessel_of(50, 1, 6, 1)
assert check(vessel, long, visit_of(*[1] * 6, 1, 0, 0), visit_of(*[100] * 6, 1, 0, 0)) == "loaded"
