#!/usr/bin/env python3
"""Redoes random surveys in exact fractions, from README.md's formulas, and compares every word and
figure that the built program prints. The proofs don't say which line of the report or of an
explanation a figure goes on, so this is what would catch one under the wrong label."""
import collections
import difflib
import math
import os
import random
import subprocess
from fractions import Fraction

VESSEL_ITEMS = ["length_between_marks_m", "end_weight", "middle_weight", "table_density_t_m3"]
PLACES = ["bow", "middle", "stern"]
MARKS = [f"{place}_marks_aft_m" for place in PLACES]
PERPENDICULARS = "length_between_perpendiculars_m"
READINGS = [f"{place}_{side}_m" for place in PLACES for side in ["port", "starboard"]]
ROW_LABELS = ["Draft (m)", "Displacement (t)", "Tonnes per cm", "LCF (m, + aft of middle)"]
rng = random.Random(1)


class Outside(Exception):
    """Holds the limit that was passed, and the lines that have to explain it."""


def rounded(number, places):
    size = Fraction(math.floor(abs(number) * 10**places + Fraction(1, 2)), 10**places)
    return size if number >= 0 else -size


def figure(number):
    whole, millionths = divmod(int(abs(number) * 10**6), 10**6)
    places = f"{millionths:06}".rstrip("0").ljust(3, "0")
    return f"{'-' if number < 0 else ''}{whole:,}.{places}"


def plain(number):
    return f"{float(number):.6f}".rstrip("0").rstrip(".")


def to_perpendiculars(vessel, means):
    """Returns the three corrected drafts, and section 1a."""
    between_marks, apparent_trim = vessel["length_between_marks_m"], means[2] - means[0]
    drafts, lines = [], [
        ("1a. Marks to perpendiculars Before After",),
        ("Apparent trim (m)", apparent_trim),
        ("Length between marks (m)", between_marks),
    ]
    for place, item, mean in zip(PLACES, MARKS, means):
        correction = rounded(-apparent_trim * vessel[item] / between_marks, 6)
        drafts.append(mean + correction)
        lines += [
            (f"{place.title()} marks (m, + aft)", vessel[item]),
            (f"{place.title()} correction (m)", correction),
            (f"{place.title()} draft (m)", drafts[-1]),
        ]

    return drafts, lines + [("correction = -apparent trim x marks aft / length between marks",)]


def second_correction(table, mean, trim, length):
    """Returns the second trim correction, and its lines in section 4."""
    low = max((row for row in table if mean - row[0] >= Fraction(1, 2)), default=table[0])
    high = min((row for row in table if row[0] - mean >= Fraction(1, 2)), default=table[-1])
    second = rounded(50 * trim * trim / length * (high[4] - low[4]) / (high[0] - low[0]), 3)
    return second, [
        ("Shallower MTC row",), ("Draft (m)", low[0]), ("MTC (t m per cm)", low[4]),
        ("Deeper MTC row",), ("Draft (m)", high[0]), ("MTC (t m per cm)", high[4]),
        ("Second trim correction (t)", second),
        ("= 50 x trim x trim / length x rise in MTC / rise in draft",),
    ]


def has_mtc(table):
    return len(table[0]) == 5


def weigh(vessel, table, seen):
    """Returns a visit's displacement and its column of the report. Each line of that is a label and
    a figure, or else just words."""
    length, ends, middle_weight, table_density = (vessel[item] for item in VESSEL_ITEMS)
    first, last = table[0], table[-1]
    column, means = [("1. Mean of each pair Before After",)], []
    for place in PLACES:
        port, starboard = seen[f"{place}_port_m"], seen[f"{place}_starboard_m"]
        means.append(rounded((port + starboard) / 2, 6))
        column += [
            (f"{place.title()}, port (m)", port),
            (f"{place.title()}, starboard (m)", starboard),
            (f"{place.title()} mean (m)", means[-1]),
        ]

    bow, middle, stern = means
    length_label = "Length between marks (m)"
    if PERPENDICULARS in vessel:
        (bow, middle, stern), lines = to_perpendiculars(vessel, means)
        column += lines
        length, length_label = vessel[PERPENDICULARS], "Between perpendiculars (m)"

    mean = rounded((ends * (bow + stern) + middle_weight * middle) / (2 * ends + middle_weight), 6)
    if not first[0] <= mean <= last[0]:
        raise Outside("shallow" if mean < first[0] else "deep", [
            f"The mean draft is {figure(mean)} m, "
            f"but the table only covers {figure(first[0])} to {figure(last[0])} m.",
            f"It's the weighted mean of bow {figure(bow)} m, middle {figure(middle)} m "
            f"and stern {figure(stern)} m.",
        ])

    low, high = next(rows for rows in zip(table, table[1:]) if mean <= rows[1][0])
    share = (mean - low[0]) / (high[0] - low[0])
    found = [rounded(a + (b - a) * share, places) for a, b, places in zip(low, high, [6, 3, 4, 6])]
    _, displacement, tonnes_per_cm, lcf = found

    trim = stern - bow
    correction = rounded(trim * lcf / length * 100 * tonnes_per_cm, 3)
    second, second_lines = second_correction(table, mean, trim, length) if has_mtc(table) else (0, [])
    trimmed = displacement + correction + second
    if not first[1] <= trimmed <= last[1]:
        raise Outside("light" if trimmed < first[1] else "heavy", [
            f"The mean draft of {figure(mean)} m gives {figure(displacement)} t.",
            f"The correction for a trim of {figure(trim)} m is {figure(correction)} t.",
            *([f"The second trim correction is {figure(second)} t."] if has_mtc(table) else []),
            f"That makes {figure(trimmed)} t, "
            f"but the table only covers {figure(first[1])} to {figure(last[1])} t.",
        ])

    weight = rounded(trimmed * seen["density_t_m3"] / table_density, 3)
    e, m = plain(ends), plain(middle_weight)
    return weight, column + [
        ("2. Mean for hull bending Before After",),
        ("Mean draft (m)", mean),
        (f"= ({e} x bow + {m} x middle + {e} x stern) / ({e} + {m} + {e})",),
        ("3. Hydrostatic table Before After",),
        ("Shallower row",), *zip(ROW_LABELS, low),
        ("Deeper row",), *zip(ROW_LABELS, high),
        ("Interpolated at the mean draft",), *zip(ROW_LABELS, found),
        ("4. Trim correction Before After",),
        ("Trim (m, + stern deeper)", trim),
        (length_label, length),
        ("Trim correction (t)", correction),
        ("= trim x LCF / length x 100 x tonnes per cm",),
        *second_lines,
        ("Corrected for trim (t)", trimmed),
        ("5. Density correction Before After",),
        ("Measured density (t/m3)", seen["density_t_m3"]),
        ("Table density (t/m3)", table_density),
        ("Corrected for density (t)", weight),
        ("= corrected for trim x measured density / table density",),
        ("6. Cargo Before After",),
        ("Ballast (t)", seen["ballast_t"]),
        ("Fuel (t)", seen["fuel_t"]),
    ]


def room_column(vessel, table, seen, weight):
    """Returns a visit's column of section 7."""
    draft = vessel["load_draft_m"]
    low, high = next(rows for rows in zip(table, table[1:]) if rows[0][0] <= draft <= rows[1][0])
    laden = rounded(low[1] + (high[1] - low[1]) * (draft - low[0]) / (high[0] - low[0]), 3)
    in_this_water = rounded(laden * seen["density_t_m3"] / vessel["table_density_t_m3"], 3)
    return [
        ("7. Room to the load draft Before After",),
        ("Load draft (m)", draft),
        ("Shallower row",), *zip(ROW_LABELS[:2], low),
        ("Deeper row",), *zip(ROW_LABELS[:2], high),
        ("At the load draft (t)", laden),
        ("In this water (t)", in_this_water),
        ("= at the load draft x measured density / table density",),
        ("Room left (t, - overloaded)", in_this_water - weight),
        ("= in this water - corrected for density",),
    ]


def warnings(vessel, before, after):
    """Returns the lines that end section 7."""
    return [
        f'Warning: the deepest "{visit}" reading, {figure(max(seen[item] for item in READINGS))} m, '
        "is deeper than the load draft."
        for visit, seen in [("before", before), ("after", after)]
        if "load_draft_m" in vessel and any(seen[item] > vessel["load_draft_m"] for item in READINGS)
    ]


def density_mistake(cell, density):
    if not Fraction("0.95") <= density <= Fraction("1.05"):
        return "density out of range", (
            f'{cell} is "{float(density):.6f}", but has to be tonnes per cubic metre '
            "from 0.95 to 1.05, with at most 6 decimal places"
        )


def first_mistake(vessel, table, before, after):
    """Returns the first mistake in the files, and the message for it, if any."""
    cell = "vessel.csv, line 5: table_density_t_m3 (value)"
    if found := density_mistake(cell, vessel["table_density_t_m3"]):
        return found

    if PERPENDICULARS in vessel:
        given = vessel["length_between_marks_m"]
        implied = vessel[PERPENDICULARS] - vessel["bow_marks_aft_m"] + vessel["stern_marks_aft_m"]
        if given != implied:
            return "lengths disagree", (
                f"vessel.csv: length_between_marks_m is {plain(given)} m, but {PERPENDICULARS} - "
                f"bow_marks_aft_m + stern_marks_aft_m is {plain(implied)} m. Check the signs: marks "
                "that lie aft of their perpendicular are positive, and those forward of it are negative"
            )

    length, ends, origin = vessel["length_between_marks_m"], "marks", "the middle marks"
    if PERPENDICULARS in vessel:
        length, ends, origin = vessel[PERPENDICULARS], "perpendiculars", "midships"
    for line, row in enumerate(table, start=2):
        if abs(row[3]) > length / 4:
            return "LCF too far", (
                f"table.csv, line {line}: lcf_aft_m is {plain(row[3])} m, but may be at most "
                f"{plain(length / 4)} m either way, which is a quarter of the {plain(length)} m "
                f"between the {ends}. Measure it from {origin}"
            )

    span = table[-1][0] - table[0][0]
    if has_mtc(table) and span < Fraction(1, 2):
        return "too short for MTC", (
            f"table.csv: the table only spans {plain(span)} m of draft, but with mtc_tm_per_cm it "
            "has to span at least 0.5 m. Add rows, or leave that column out"
        )

    for line, (low, high) in enumerate(zip(table, table[1:]), start=2):
        slope = Fraction(high[1] - low[1]) / ((high[0] - low[0]) * 100)
        for which, row_line, row in [("shallower", line, low), ("deeper", line + 1, high)]:
            if not slope * 2 / 3 <= row[2] <= slope * 3 / 2:
                return f"{which} row {'under' if row[2] < slope else 'over'} its slope", (
                    f"table.csv, line {row_line}: tonnes_per_cm is {plain(row[2])}, but has to be "
                    "from two thirds to one and a half times the rise in displacement per cm, "
                    f"between {plain(low[1])} t at {plain(low[0])} m "
                    f"and {plain(high[1])} t at {plain(high[0])} m. Check both rows"
                )

    for visit, seen in [("before", before), ("after", after)]:
        cell = f"survey.csv, line 8: density_t_m3 ({visit})"
        if found := density_mistake(cell, seen["density_t_m3"]):
            return found

    limit = vessel.get("max_side_difference_m", Fraction(1, 2))
    for visit, seen in [("before", before), ("after", after)]:
        for place in PLACES:
            port, starboard = seen[f"{place}_port_m"], seen[f"{place}_starboard_m"]
            if abs(port - starboard) > limit:
                return f"{place} apart {visit}", (
                    f'survey.csv: the "{visit}" readings at the {place} are {plain(port)} m '
                    f"to port and {plain(starboard)} m to starboard, "
                    f"but may differ by at most {plain(limit)} m. Check them both. "
                    "If the barge really lists that much, "
                    "max_side_difference_m in the vessel file sets the limit"
                )


def write_csv(name, header, rows):
    def text(cell):
        return cell if isinstance(cell, str) else f"{float(cell):.6f}"

    with open(name, "w") as file:
        file.write(header + "\n")
        file.writelines(",".join(map(text, row)) + "\n" for row in rows)


def expect_lines(printed, expected):
    """Compares all but the spacing, which example/report.txt pins."""
    lines = [" ".join(line.split()) for line in printed.splitlines() if line]
    assert lines == expected, "\n".join(difflib.unified_diff(expected, lines, lineterm=""))


def side_by_side(columns):
    return [" ".join([left[0], *map(figure, left[1:] + right[1:])]) for left, right in zip(*columns)]


def check(vessel, table, before, after):
    """Runs one survey, and returns how it ended."""
    write_csv("vessel.csv", "item,value", vessel.items())
    header = "draft_m,displacement_t,tonnes_per_cm,lcf_aft_m"
    write_csv("table.csv", f"{header},mtc_tm_per_cm" if has_mtc(table) else header, table)
    write_csv("survey.csv", "item,before,after", [(i, before[i], after[i]) for i in before])
    command = [os.environ["PROGRAM"], "vessel.csv", "table.csv", "survey.csv"]
    run = subprocess.run(command, capture_output=True, text=True)

    if found := first_mistake(vessel, table, before, after):
        ending, message = found
        assert (run.returncode, run.stdout, run.stderr) == (2, "", f"draft-survey: {message}\n"), run
        return ending

    weighings = []
    for visit, seen in [("before", before), ("after", after)]:
        try:
            weighings.append(weigh(vessel, table, seen))
        except Outside as outside:
            limit, reason = outside.args
            assert (run.returncode, run.stdout) == (1, ""), run
            expect_lines(run.stderr, [
                f'draft-survey: stopped, because the "{visit}" readings '
                "are outside the hydrostatic table.",
                *reason,
                "No weight is given, since it would be extrapolated.",
                "Check the readings, or use a table that covers them.",
            ])
            return f"too {limit} {visit}"

    weights, columns = zip(*weighings)
    for visit, seen, weight in zip(["before", "after"], [before, after], weights):
        if seen["ballast_t"] + seen["fuel_t"] > weight:
            assert (run.returncode, run.stdout) == (1, ""), run
            expect_lines(run.stderr, [
                f'draft-survey: stopped, because the "{visit}" ballast and fuel '
                "weigh more than the whole barge.",
                f"They're {figure(seen['ballast_t'])} t and {figure(seen['fuel_t'])} t, "
                f"but its displacement is {figure(weight)} t.",
                "No weight is given, since those can't all be right.",
                "Check the readings, and that the ballast, the fuel and the table are in tonnes.",
            ])
            return f"overfull {visit}"

    rooms = []
    if "load_draft_m" in vessel:
        draft, first, last = vessel["load_draft_m"], table[0][0], table[-1][0]
        if not first <= draft <= last:
            assert (run.returncode, run.stdout) == (1, ""), run
            expect_lines(run.stderr, [
                "draft-survey: stopped, because the load draft is outside the hydrostatic table.",
                f"It's {figure(draft)} m, "
                f"but the table only covers {figure(first)} to {figure(last)} m.",
                "No weight is given, since the room left would be extrapolated.",
                "Check load_draft_m, or use a table that covers it. "
                "For the cargo alone, leave that item out.",
            ])
            return f"load draft too {'shallow' if draft < first else 'deep'}"
        rooms = [room_column(vessel, table, *visit) for visit in zip([before, after], weights)]

    displacement = weights[1] - weights[0]
    ballast, fuel = (after[item] - before[item] for item in ["ballast_t", "fuel_t"])
    cargo = displacement - ballast - fuel
    direction = "discharged" if cargo < 0 else "loaded"
    assert (run.returncode, run.stderr) == (0, ""), run
    expect_lines(run.stdout, [
        "Barge draft survey", "Vessel vessel.csv", "Table table.csv", "Survey survey.csv",
        *side_by_side(columns),
        "Change",
        f"Displacement change (t) {figure(displacement)}",
        f"Less ballast change (t) {figure(ballast)}",
        f"Less fuel change (t) {figure(fuel)}",
        f"Cargo (t, + loaded) {figure(cargo)}",
        *side_by_side(rooms),
        *warnings(vessel, before, after),
        f"Cargo {direction}: {figure(abs(cargo))} t",
    ])
    return direction


def between(low, high, places):
    return Fraction(rng.randint(int(low * 10**places), int(high * 10**places)), 10**places)


def vessel_of(*values):
    return dict(zip(VESSEL_ITEMS, map(Fraction, values)))


def with_perpendiculars(vessel, length, bow, middle, stern):
    added = dict(zip([PERPENDICULARS, *MARKS], map(Fraction, [length, bow, middle, stern])))
    between_marks = added[PERPENDICULARS] - added[MARKS[0]] + added[MARKS[2]]
    return vessel | added | {"length_between_marks_m": between_marks}


def visit_of(*values):
    return dict(zip(READINGS + ["density_t_m3", "ballast_t", "fuel_t"], map(Fraction, values)))


def random_table(size):
    table, draft, displacement = [], Fraction(1, 2), Fraction(300)
    for _ in range(size):
        # Most rows agree with their slopes, and a few have a figure that may not.
        tonnes_per_cm = between(1, 20, 4) if rng.random() < 0.02 else between(7, 11, 2)
        table.append([draft, displacement, tonnes_per_cm, between(-9, 9, 3)])
        centimetres = rng.randint(10, 100)
        draft += Fraction(centimetres, 100)
        rise = centimetres * between(7.4, 10.5, 2)
        displacement += between(50, 900, 1) if rng.random() < 0.02 else rise
    return table


def random_density(usual):
    """A few are on a limit, or just past it."""
    return rng.choice(["0.949999", "0.95", "1.05", "1.050001"]) if rng.random() < 0.03 else usual


def random_visit(vessel, table):
    # Some are near the table's ends, where the refusals are.
    draft = rng.choice([table[0][0], table[-1][0]] + [between(table[0][0], table[-1][0], 2)] * 4)
    places = rng.choice([2, 3, 6])
    readings = [draft + between(-0.3, 0.3, places) for _ in READINGS]
    if rng.random() < 0.3:
        # An evenly trimmed hull's mean is its middle draft. On an end row, only trim can refuse it.
        half_trim = between(-0.3, 0.3, places)
        readings = [draft - half_trim] * 2 + [draft] * 2 + [draft + half_trim] * 2
        if PERPENDICULARS in vessel:
            slope = 2 * half_trim / vessel[PERPENDICULARS]
            offsets = [slope * vessel[item] for item in MARKS for _ in range(2)]
            readings = [rounded(reading + offset, 6) for reading, offset in zip(readings, offsets)]
    ballast = between(0, 3000 if rng.random() < 0.1 else 90, 3)
    return visit_of(*readings, random_density(between(0.99, 1.03, 4)), ballast, between(0, 9, 1))


def random_survey(raked, mtc):
    table = random_table(rng.randint(2, 9))
    if mtc:
        table = [[*row, between(30, 90, 3)] for row in table]
    weights = rng.choice([(1, 6), (1, 4), (3, 14), ("0.125", "0.75"), (0, 1), (2, 3)])
    vessel = vessel_of(between(20, 120, 2), *weights, random_density(rng.choice(["1", "1.025"])))
    if rng.random() < 0.3:
        vessel["max_side_difference_m"] = between(0.3, 0.9, 2)
    if raked:
        length = between(20, 120, 2)
        marks = [between(-length / 4, length / 4, rng.choice([1, 6])) for _ in MARKS]
        vessel = with_perpendiculars(vessel, length, *marks)
        if rng.random() < 0.05:
            vessel[rng.choice(MARKS)] *= -1
    return vessel, table, random_visit(vessel, table), random_visit(vessel, table)


def random_survey_with_load_draft():
    vessel, table, before, after = random_survey(rng.random() < 0.5, rng.random() < 0.5)
    first, last, hair = table[0][0], table[-1][0], Fraction(1, 10**6)
    outside = [first - hair, last + hair, between(0, 1000, 6)]
    inside = [first, last, rng.choice(table)[0]] + [between(first, last, 6)] * 4
    deepest = max(map(rng.choice([before, after]).get, READINGS))
    return vessel | {"load_draft_m": rng.choice(outside + inside + [deepest, deepest - hair])}, table, before, after


endings = collections.Counter(check(*random_survey(False, False)) for _ in range(1200))

# Each visit can pass either end of the table in two ways or have too much in its tanks, and a
# cargo can go in or out. Any of the six pairs can be too far apart, and either of two rows can
# be under or over their slope. A short barge's LCF can be too far from its middle, and a
# density can be out of range.
assert len(endings) == 24 and min(endings.values()) >= 5, f"some ending was hardly tried: {endings}"

# The two further corrections are tried alone and together. Each brings one more mistake.
for raked, mtc in [(True, False), (False, True), (True, True)]:
    endings = collections.Counter(check(*random_survey(raked, mtc)) for _ in range(600))
    assert len(endings) == 24 + raked + mtc, f"some ending wasn't tried: {endings}"

# A load draft may be on any row, between two, or past either end of the table. It may also be on
# a visit's deepest reading, or just short of it.
endings = collections.Counter(check(*random_survey_with_load_draft()) for _ in range(1000))
for ending in ["loaded", "discharged", "load draft too shallow", "load draft too deep"]:
    assert endings[ending] >= 20, f"{ending} was hardly tried: {endings}"

# Every number is at the end of its range.
half, quarter = Fraction(1, 2), Fraction(1, 4)
fresh, salt = Fraction("0.95"), Fraction("1.05")
extreme = [[Fraction(0), 0, 150, quarter], [Fraction(1000), 10**7, 150, quarter]]
vessel = vessel_of(1, "999.999999", 1000, fresh)
empty, full = visit_of(*[0] * 6, fresh, 10**7, 10**7), visit_of(*[1000] * 6, salt, 0, 0)
assert check(vessel, extreme, empty, full) == "overfull before"
assert check(vessel, extreme, visit_of(*[0] * 6, fresh, 0, 0), full) == "loaded"
for tanks in [(10**7, 10**6), (10**6, 10**7)]:
    assert check(vessel, extreme, full, visit_of(*[1000] * 6, salt, *tanks)) == "discharged"
assert check(vessel, extreme, empty, visit_of(0, 0, *[1000] * 4, salt, 0, 0)) == "too heavy after"
listing = visit_of(*[0, 1000] * 3, salt, 0, 0)
assert check(vessel | {"max_side_difference_m": 1000}, extreme, listing, full) == "loaded"
assert check(vessel | {"max_side_difference_m": 0}, extreme, full, listing) == "bow apart after"
for load_draft in [Fraction(0), Fraction(1000)]:
    marked = vessel | {"load_draft_m": load_draft}
    assert check(marked, extreme, visit_of(*[0] * 6, salt, 0, 0), full) == "loaded"

# The most tonnes per cm only agrees with a table that's shorter.
assert check(vessel, [[*row[:2], 10_000, quarter] for row in extreme], empty, full) == (
    "shallower row over its slope"
)
steep = [[Fraction(990), 0, 10_000, quarter], [Fraction(1000), 10**7, 10_000, quarter]]
assert check(vessel, steep, visit_of(*[990] * 6, fresh, 0, 0), full) == "loaded"
steep = [[Fraction(660), 0, 10_000, quarter], [Fraction(670), 10**7, 10_000, quarter]]
assert check(vessel, steep, visit_of(0, 0, *[1000] * 4, salt, 0, 0), full) == "too heavy before"

# The marks are as close as they can be, so the drafts reach -500 and 1,500 m. MTC rises or falls by
# its whole range in the shortest table.
close = with_perpendiculars(vessel, 2, half, 0, -half)
on_end, level = visit_of(0, 0, 500, 500, 1000, 1000, salt, 0, 0), visit_of(*[500] * 6, salt, 0, 0)
short = [[Fraction(500), 0, 10_000, half], [500 + half, 500_000, 10_000, half]]
least, most = Fraction(1, 1000), 10**6
assert check(close, [short[0] + [least], short[1] + [most]], level, on_end) == "too heavy after"
assert check(close, [short[0] + [most], short[1] + [least]], level, on_end) == "too light after"
close = with_perpendiculars(vessel_of(1, 0, 1, 1), 2, half, half, -half)
assert check(close, extreme, visit_of(*[0] * 4, 1000, 1000, 1, 0, 0), full) == "too shallow before"
assert check(close, extreme, visit_of(*[1000] * 4, 0, 0, 1, 0, 0), full) == "too deep before"

# A table has no limit on its rows. This one has a row for each millimetre of 100 m.
long = [[Fraction(mm, 1000), Fraction(mm), 10, 1] for mm in range(100_001)]
vessel = vessel_of(50, 1, 6, 1)
assert check(vessel, long, visit_of(*[1] * 6, 1, 0, 0), visit_of(*[100] * 6, 1, 0, 0)) == "loaded"
raked, long_mtc = with_perpendiculars(vessel, 60, 4, 1, -2), [[*row, 40 + row[0]] for row in long]
trimmed = visit_of(49, 49, 50, 50, 51, 51, 1, 0, 0)
assert check(raked, long_mtc, visit_of(*[1] * 6, 1, 0, 0), trimmed) == "loaded"
marked = raked | {"load_draft_m": Fraction(100)}
assert check(marked, long_mtc, visit_of(*[1] * 6, 1, 0, 0), trimmed) == "loaded"
long[-1][2] = 16
assert check(vessel, long, full, full) == "deeper row over its slope"
