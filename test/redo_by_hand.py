#!/usr/bin/env python3
"""Redoes random surveys in exact fractions, from README.md's formulas, and compares every word and
figure that the built program prints. The proofs don't say which line of the report or of an
explanation a figure goes on, so this is what would catch one under the wrong label."""
import collections
import difflib
import math
import os
import random
import subprocess
from fractions import Fraction
from typing import NamedTuple

VESSEL_ITEMS = ["length_between_marks_m", "end_weight", "middle_weight", "table_density_t_m3"]
PLACES = ["bow", "middle", "stern"]
MARKS = [f"{place}_marks_aft_m" for place in PLACES]
PERPENDICULARS = "length_between_perpendiculars_m"
READINGS = [f"{place}_{side}_m" for place in PLACES for side in ["port", "starboard"]]
rng = random.Random(1)


class Row(NamedTuple):
    draft: Fraction
    displacement: Fraction
    tonnes_per_cm: Fraction
    lcf: Fraction
    mtc: Fraction | None = None


class Mistake(Exception):
    """A fault in a file. Holds the ending's name, and the message."""


class Stop(Exception):
    """A reason to stop the calculation. Holds the ending's name, and the lines that explain it."""


# ## The calculation

def rounded(number, places):
    size = Fraction(math.floor(abs(number) * 10**places + Fraction(1, 2)), 10**places)
    return size if number >= 0 else -size


def figure(number):
    whole, millionths = divmod(int(abs(number) * 10**6), 10**6)
    places = f"{millionths:06}".rstrip("0").ljust(3, "0")
    return f"{'-' if number < 0 else ''}{whole:,}.{places}"


def plain(number):
    return f"{float(number):.6f}".rstrip("0").rstrip(".")


def to_perpendiculars(vessel, means):
    """Returns the three corrected drafts, and section 1a."""
    between_marks, apparent_trim = vessel["length_between_marks_m"], means[2] - means[0]
    drafts, lines = [], [
        ("1a. Marks to perpendiculars Before After",),
        ("Apparent trim (m)", apparent_trim),
        ("Length between marks (m)", between_marks),
    ]
    for place, item, mean in zip(PLACES, MARKS, means):
        correction = rounded(-apparent_trim * vessel[item] / between_marks, 6)
        drafts.append(mean + correction)
        lines += [
            (f"{place.title()} marks (m, + aft)", vessel[item]),
            (f"{place.title()} correction (m)", correction),
            (f"{place.title()} draft (m)", drafts[-1]),
        ]

    return drafts, lines + [("correction = -apparent trim x marks aft / length between marks",)]


def second_correction(table, mean, trim, length):
    """Returns the second trim correction, and its lines in section 4."""
    shallower = [row for row in table if mean - row.draft >= Fraction(1, 2)]
    deeper = [row for row in table if row.draft - mean >= Fraction(1, 2)]
    low, high = shallower[-1] if shallower else table[0], deeper[0] if deeper else table[-1]
    second = rounded(50 * trim * trim / length * (high.mtc - low.mtc) / (high.draft - low.draft), 3)
    return second, [
        ("Shallower MTC row",), ("Draft (m)", low.draft), ("MTC (t m per cm)", low.mtc),
        ("Deeper MTC row",), ("Draft (m)", high.draft), ("MTC (t m per cm)", high.mtc),
        ("Second trim correction (t)", second),
        ("= 50 x trim x trim / length x rise in MTC / rise in draft",),
    ]


def has_mtc(table):
    return table[0].mtc is not None


def with_mtc(table, values):
    return [row._replace(mtc=value) for row, value in zip(table, values, strict=True)]


def look_up(table, draft):
    """Returns the rows on either side of the draft, and the one that's interpolated between them."""
    low, high = next((low, high) for low, high in zip(table, table[1:]) if draft <= high.draft)
    share = (draft - low.draft) / (high.draft - low.draft)
    return low, high, Row(
        draft,
        rounded(low.displacement + (high.displacement - low.displacement) * share, 3),
        rounded(low.tonnes_per_cm + (high.tonnes_per_cm - low.tonnes_per_cm) * share, 4),
        rounded(low.lcf + (high.lcf - low.lcf) * share, 6),
    )


def short_row_lines(title, row):
    return [(title,), ("Draft (m)", row.draft), ("Displacement (t)", row.displacement)]


def row_lines(title, row):
    return short_row_lines(title, row) + [
        ("Tonnes per cm", row.tonnes_per_cm),
        ("LCF (m, + aft of middle)", row.lcf),
    ]


def weigh(vessel, table, visit, seen):
    """Returns a visit's displacement and its column of the report. Each line of that is a label and
    a figure, or else just words."""
    length, ends, middle_weight, table_density = (vessel[item] for item in VESSEL_ITEMS)
    first, last = table[0], table[-1]
    column, means = [("1. Mean of each pair Before After",)], []
    for place in PLACES:
        port, starboard = seen[f"{place}_port_m"], seen[f"{place}_starboard_m"]
        means.append(rounded((port + starboard) / 2, 6))
        column += [
            (f"{place.title()}, port (m)", port),
            (f"{place.title()}, starboard (m)", starboard),
            (f"{place.title()} mean (m)", means[-1]),
        ]

    bow, middle, stern = means
    length_label = "Length between marks (m)"
    if PERPENDICULARS in vessel:
        (bow, middle, stern), lines = to_perpendiculars(vessel, means)
        column += lines
        length, length_label = vessel[PERPENDICULARS], "Between perpendiculars (m)"

    mean = rounded((ends * (bow + stern) + middle_weight * middle) / (2 * ends + middle_weight), 6)
    if not first.draft <= mean <= last.draft:
        raise outside_table("shallow" if mean < first.draft else "deep", visit, [
            f"The mean draft is {figure(mean)} m, "
            f"but the table only covers {figure(first.draft)} to {figure(last.draft)} m.",
            f"It's the weighted mean of bow {figure(bow)} m, middle {figure(middle)} m "
            f"and stern {figure(stern)} m.",
        ])

    low, high, found = look_up(table, mean)
    trim = stern - bow
    correction = rounded(trim * found.lcf / length * 100 * found.tonnes_per_cm, 3)
    second, second_lines = second_correction(table, mean, trim, length) if has_mtc(table) else (0, [])
    trimmed = found.displacement + correction + second
    if not first.displacement <= trimmed <= last.displacement:
        raise outside_table("light" if trimmed < first.displacement else "heavy", visit, [
            f"The mean draft of {figure(mean)} m gives {figure(found.displacement)} t.",
            f"The correction for a trim of {figure(trim)} m is {figure(correction)} t.",
            *([f"The second trim correction is {figure(second)} t."] if has_mtc(table) else []),
            f"That makes {figure(trimmed)} t, "
            f"but the table only covers "
            f"{figure(first.displacement)} to {figure(last.displacement)} t.",
        ])

    weight = rounded(trimmed * seen["density_t_m3"] / table_density, 3)
    e, m = plain(ends), plain(middle_weight)
    return weight, column + [
        ("2. Mean for hull bending Before After",),
        ("Mean draft (m)", mean),
        (f"= ({e} x bow + {m} x middle + {e} x stern) / ({e} + {m} + {e})",),
        ("3. Hydrostatic table Before After",),
        *row_lines("Shallower row", low),
        *row_lines("Deeper row", high),
        *row_lines("Interpolated at the mean draft", found),
        ("4. Trim correction Before After",),
        ("Trim (m, + stern deeper)", trim),
        (length_label, length),
        ("Trim correction (t)", correction),
        ("= trim x LCF / length x 100 x tonnes per cm",),
        *second_lines,
        ("Corrected for trim (t)", trimmed),
        ("5. Density correction Before After",),
        ("Measured density (t/m3)", seen["density_t_m3"]),
        ("Table density (t/m3)", table_density),
        ("Corrected for density (t)", weight),
        ("= corrected for trim x measured density / table density",),
        ("6. Cargo Before After",),
        ("Ballast (t)", seen["ballast_t"]),
        ("Fuel (t)", seen["fuel_t"]),
    ]


def room_column(vessel, table, seen, weight):
    """Returns a visit's column of section 7."""
    draft = vessel["load_draft_m"]
    low, high, found = look_up(table, draft)
    laden = found.displacement
    in_this_water = rounded(laden * seen["density_t_m3"] / vessel["table_density_t_m3"], 3)
    return [
        ("7. Room to the load draft Before After",),
        ("Load draft (m)", draft),
        *short_row_lines("Shallower row", low),
        *short_row_lines("Deeper row", high),
        ("At the load draft (t)", laden),
        ("In this water (t)", in_this_water),
        ("= at the load draft x measured density / table density",),
        ("Room left (t, - overloaded)", in_this_water - weight),
        ("= in this water - corrected for density",),
    ]


def warnings(vessel, before, after):
    """Returns the lines that end section 7."""
    return [
        f'Warning: the deepest "{visit}" reading, {figure(max(seen[item] for item in READINGS))} m, '
        "is deeper than the load draft."
        for visit, seen in visits(before, after)
        if "load_draft_m" in vessel and any(seen[item] > vessel["load_draft_m"] for item in READINGS)
    ]


def visits(before, after):
    return [("before", before), ("after", after)]


def outside_table(limit, visit, reason):
    return Stop(f"too {limit} {visit}", [
        f'draft-survey: stopped, because the "{visit}" readings are outside the hydrostatic table.',
        *reason,
        "No weight is given, since it would be extrapolated.",
        "Check the readings, or use a table that covers them.",
    ])


def require_tanks_fit(visit, seen, weight):
    if seen["ballast_t"] + seen["fuel_t"] > weight:
        raise Stop(f"overfull {visit}", [
            f'draft-survey: stopped, because the "{visit}" ballast and fuel '
            "weigh more than the whole barge.",
            f"They're {figure(seen['ballast_t'])} t and {figure(seen['fuel_t'])} t, "
            f"but its displacement is {figure(weight)} t.",
            "No weight is given, since those can't all be right.",
            "Check the readings, and that the ballast, the fuel and the table are in tonnes.",
        ])


def require_load_draft_in_table(draft, table):
    first, last = table[0].draft, table[-1].draft
    if not first <= draft <= last:
        raise Stop(f"load draft too {'shallow' if draft < first else 'deep'}", [
            "draft-survey: stopped, because the load draft is outside the hydrostatic table.",
            f"It's {figure(draft)} m, "
            f"but the table only covers {figure(first)} to {figure(last)} m.",
            "No weight is given, since the room left would be extrapolated.",
            "Check load_draft_m, or use a table that covers it. "
            "For the cargo alone, leave that item out.",
        ])


def side_by_side(columns):
    return [" ".join([left[0], *map(figure, left[1:] + right[1:])]) for left, right in zip(*columns)]


def report(vessel, table, before, after):
    """Returns which way the cargo went, and the report's lines, or raises the first Stop."""
    weights, columns = zip(*[weigh(vessel, table, *visit) for visit in visits(before, after)])
    for (visit, seen), weight in zip(visits(before, after), weights):
        require_tanks_fit(visit, seen, weight)

    rooms = []
    if "load_draft_m" in vessel:
        require_load_draft_in_table(vessel["load_draft_m"], table)
        rooms = [room_column(vessel, table, *visit) for visit in zip([before, after], weights)]

    displacement = weights[1] - weights[0]
    ballast, fuel = (after[item] - before[item] for item in ["ballast_t", "fuel_t"])
    cargo = displacement - ballast - fuel
    direction = "discharged" if cargo < 0 else "loaded"
    return direction, [
        "Barge draft survey", "Vessel vessel.csv", "Table table.csv", "Survey survey.csv",
        *side_by_side(columns),
        "Change",
        f"Displacement change (t) {figure(displacement)}",
        f"Less ballast change (t) {figure(ballast)}",
        f"Less fuel change (t) {figure(fuel)}",
        f"Cargo (t, + loaded) {figure(cargo)}",
        *side_by_side(rooms),
        *warnings(vessel, before, after),
        f"Cargo {direction}: {figure(abs(cargo))} t",
    ]


# ## Mistakes in the files

def require_valid_files(vessel, table, before, after):
    """Raises the first Mistake, in the order that NOTES.md gives."""
    require_density("vessel.csv, line 5: table_density_t_m3 (value)", vessel["table_density_t_m3"])
    require_lengths_agree(vessel)
    require_lcfs_near_middle(vessel, table)
    require_long_enough_for_mtc(table)
    require_slopes_agree(table)
    for visit, seen in visits(before, after):
        require_density(f"survey.csv, line 8: density_t_m3 ({visit})", seen["density_t_m3"])
    for visit, seen in visits(before, after):
        require_sides_agree(vessel, visit, seen)


def require_density(cell, density):
    if not Fraction("0.95") <= density <= Fraction("1.05"):
        raise Mistake("density out of range", (
            f'{cell} is "{float(density):.6f}", but has to be tonnes per cubic metre '
            "from 0.95 to 1.05, with at most 6 decimal places"
        ))


def require_lengths_agree(vessel):
    if PERPENDICULARS not in vessel:
        return

    given = vessel["length_between_marks_m"]
    implied = vessel[PERPENDICULARS] - vessel["bow_marks_aft_m"] + vessel["stern_marks_aft_m"]
    if given != implied:
        raise Mistake("lengths disagree", (
            f"vessel.csv: length_between_marks_m is {plain(given)} m, but {PERPENDICULARS} - "
            f"bow_marks_aft_m + stern_marks_aft_m is {plain(implied)} m. Check the signs: marks "
            "that lie aft of their perpendicular are positive, and those forward of it are negative"
        ))


def require_lcfs_near_middle(vessel, table):
    length, ends, origin = vessel["length_between_marks_m"], "marks", "the middle marks"
    if PERPENDICULARS in vessel:
        length, ends, origin = vessel[PERPENDICULARS], "perpendiculars", "midships"
    for line, row in enumerate(table, start=2):
        if abs(row.lcf) > length / 4:
            raise Mistake("LCF too far", (
                f"table.csv, line {line}: lcf_aft_m is {plain(row.lcf)} m, but may be at most "
                f"{plain(length / 4)} m either way, which is a quarter of the {plain(length)} m "
                f"between the {ends}. Measure it from {origin}"
            ))


def require_long_enough_for_mtc(table):
    span = table[-1].draft - table[0].draft
    if has_mtc(table) and span < Fraction(1, 2):
        raise Mistake("too short for MTC", (
            f"table.csv: the table only spans {plain(span)} m of draft, but with mtc_tm_per_cm it "
            "has to span at least 0.5 m. Add rows, or leave that column out"
        ))


def require_slopes_agree(table):
    for line, (low, high) in enumerate(zip(table, table[1:]), start=2):
        slope = Fraction(high.displacement - low.displacement) / ((high.draft - low.draft) * 100)
        for which, row_line, row in [("shallower", line, low), ("deeper", line + 1, high)]:
            if not slope * 2 / 3 <= row.tonnes_per_cm <= slope * 3 / 2:
                side = "under" if row.tonnes_per_cm < slope else "over"
                raise Mistake(f"{which} row {side} its slope", (
                    f"table.csv, line {row_line}: tonnes_per_cm is {plain(row.tonnes_per_cm)}, but "
                    "has to be from two thirds to one and a half times the rise in displacement "
                    f"per cm, between {plain(low.displacement)} t at {plain(low.draft)} m "
                    f"and {plain(high.displacement)} t at {plain(high.draft)} m. Check both rows"
                ))


def require_sides_agree(vessel, visit, seen):
    limit = vessel.get("max_side_difference_m", Fraction(1, 2))
    for place in PLACES:
        port, starboard = seen[f"{place}_port_m"], seen[f"{place}_starboard_m"]
        if abs(port - starboard) > limit:
            raise Mistake(f"{place} apart {visit}", (
                f'survey.csv: the "{visit}" readings at the {place} are {plain(port)} m '
                f"to port and {plain(starboard)} m to starboard, "
                f"but may differ by at most {plain(limit)} m. Check them both. "
                "If the barge really lists that much, "
                "max_side_difference_m in the vessel file sets the limit"
            ))


# ## Running the program

def write_csv(name, header, rows):
    def text(cell):
        return cell if isinstance(cell, str) else f"{float(cell):.6f}"

    with open(name, "w") as file:
        file.write(header + "\n")
        for row in rows:
            file.write(",".join(text(cell) for cell in row if cell is not None) + "\n")


def run_program(vessel, table, before, after):
    write_csv("vessel.csv", "item,value", vessel.items())
    header = "draft_m,displacement_t,tonnes_per_cm,lcf_aft_m"
    write_csv("table.csv", f"{header},mtc_tm_per_cm" if has_mtc(table) else header, table)
    write_csv("survey.csv", "item,before,after", [(i, before[i], after[i]) for i in before])
    command = [os.environ["PROGRAM"], "vessel.csv", "table.csv", "survey.csv"]
    return subprocess.run(command, capture_output=True, text=True)


def expect_lines(printed, expected):
    """Compares all but the spacing, which example/report.txt pins."""
    lines = [" ".join(line.split()) for line in printed.splitlines() if line]
    assert lines == expected, "\n".join(difflib.unified_diff(expected, lines, lineterm=""))


def check(vessel, table, before, after):
    """Compares the program with one survey that's redone by hand, and returns how it ended."""
    run = run_program(vessel, table, before, after)
    try:
        require_valid_files(vessel, table, before, after)
        ending, lines = report(vessel, table, before, after)
    except Mistake as mistake:
        ending, message = mistake.args
        assert (run.returncode, run.stdout, run.stderr) == (2, "", f"draft-survey: {message}\n"), run
    except Stop as stop:
        ending, lines = stop.args
        assert (run.returncode, run.stdout) == (1, ""), run
        expect_lines(run.stderr, lines)
    else:
        assert (run.returncode, run.stderr) == (0, ""), run
        expect_lines(run.stdout, lines)
    return ending


# ## Making surveys

def between(low, high, places):
    return Fraction(rng.randint(int(low * 10**places), int(high * 10**places)), 10**places)


def vessel_of(*values):
    return dict(zip(VESSEL_ITEMS, map(Fraction, values)))


def with_perpendiculars(vessel, length, bow, middle, stern):
    added = dict(zip([PERPENDICULARS, *MARKS], map(Fraction, [length, bow, middle, stern])))
    between_marks = added[PERPENDICULARS] - added[MARKS[0]] + added[MARKS[2]]
    return vessel | added | {"length_between_marks_m": between_marks}


def visit_of(*values):
    return dict(zip(READINGS + ["density_t_m3", "ballast_t", "fuel_t"], map(Fraction, values)))


def random_table(size):
    table, draft, displacement = [], Fraction(1, 2), Fraction(300)
    for _ in range(size):
        # Most rows agree with their slopes, and a few have a figure that may not.
        tonnes_per_cm = between(1, 20, 4) if rng.random() < 0.02 else between(7, 11, 2)
        table.append(Row(draft, displacement, tonnes_per_cm, between(-9, 9, 3)))
        centimetres = rng.randint(10, 100)
        draft += Fraction(centimetres, 100)
        rise = centimetres * between(7.4, 10.5, 2)
        displacement += between(50, 900, 1) if rng.random() < 0.02 else rise
    return table


def random_density(usual):
    """A few are on a limit, or just past it."""
    return rng.choice(["0.949999", "0.95", "1.05", "1.050001"]) if rng.random() < 0.03 else usual


def random_visit(vessel, table):
    # Some are near the table's ends, where the refusals are.
    first, last = table[0].draft, table[-1].draft
    draft = rng.choice([first, last] + [between(first, last, 2)] * 4)
    places = rng.choice([2, 3, 6])
    readings = [draft + between(-0.3, 0.3, places) for _ in READINGS]
    if rng.random() < 0.3:
        # An evenly trimmed hull's mean is its middle draft. On an end row, only trim can refuse it.
        half_trim = between(-0.3, 0.3, places)
        readings = [draft - half_trim] * 2 + [draft] * 2 + [draft + half_trim] * 2
        if PERPENDICULARS in vessel:
            slope = 2 * half_trim / vessel[PERPENDICULARS]
            offsets = [slope * vessel[item] for item in MARKS for _ in range(2)]
            readings = [rounded(reading + offset, 6) for reading, offset in zip(readings, offsets)]
    ballast = between(0, 3000 if rng.random() < 0.1 else 90, 3)
    return visit_of(*readings, random_density(between(0.99, 1.03, 4)), ballast, between(0, 9, 1))


def random_survey(raked, mtc):
    table = random_table(rng.randint(2, 9))
    if mtc:
        table = with_mtc(table, [between(30, 90, 3) for _ in table])
    factors = rng.choice([(1, 6), (1, 4), (3, 14), ("0.125", "0.75"), (0, 1), (2, 3)])
    vessel = vessel_of(between(20, 120, 2), *factors, random_density(rng.choice(["1", "1.025"])))
    if rng.random() < 0.3:
        vessel["max_side_difference_m"] = between(0.3, 0.9, 2)
    if raked:
        length = between(20, 120, 2)
        marks = [between(-length / 4, length / 4, rng.choice([1, 6])) for _ in MARKS]
        vessel = with_perpendiculars(vessel, length, *marks)
        if rng.random() < 0.05:
            vessel[rng.choice(MARKS)] *= -1
    return vessel, table, random_visit(vessel, table), random_visit(vessel, table)


def random_survey_with_load_draft():
    """The load draft may be on any row, between two, or past either end of the table. It may also be
    on a visit's deepest reading, or just short of it."""
    vessel, table, before, after = random_survey(rng.random() < 0.5, rng.random() < 0.5)
    first, last, hair = table[0].draft, table[-1].draft, Fraction(1, 10**6)
    outside = [first - hair, last + hair, between(0, 1000, 6)]
    inside = [first, last, rng.choice(table).draft] + [between(first, last, 6)] * 4
    deepest = max(map(rng.choice([before, after]).get, READINGS))
    load_draft = rng.choice(outside + inside + [deepest, deepest - hair])
    return vessel | {"load_draft_m": load_draft}, table, before, after


# ## The tests

def at_either_visit(*endings):
    return {f"{ending} {visit}" for ending in endings for visit in ["before", "after"]}


PLAIN_ENDINGS = {
    "loaded", "discharged", "LCF too far", "density out of range",
    *at_either_visit("too shallow", "too deep", "too light", "too heavy", "overfull"),
    *at_either_visit("bow apart", "middle apart", "stern apart"),
    "shallower row under its slope", "shallower row over its slope",
    "deeper row under its slope", "deeper row over its slope",
}


def expect_tried(endings, wanted, times):
    rare = {ending: endings[ending] for ending in sorted(wanted) if endings[ending] < times}
    assert not rare, f"these endings were tried fewer than {times} times: {rare}"


def expect_only(endings, wanted):
    others = sorted(endings.keys() - wanted)
    assert not others, f"these endings weren't expected: {others}"


def test_plain_surveys_reach_every_ending():
    endings = collections.Counter(check(*random_survey(raked=False, mtc=False)) for _ in range(1200))
    expect_tried(endings, PLAIN_ENDINGS, times=5)
    expect_only(endings, PLAIN_ENDINGS)


def test_further_corrections_alone_and_together():
    for raked, mtc, further_endings in [
        (True, False, {"lengths disagree"}),
        (False, True, {"too short for MTC"}),
        (True, True, {"lengths disagree", "too short for MTC"}),
    ]:
        endings = collections.Counter(check(*random_survey(raked, mtc)) for _ in range(600))
        expect_tried(endings, PLAIN_ENDINGS | further_endings, times=1)
        expect_only(endings, PLAIN_ENDINGS | further_endings)


def test_load_drafts_inside_the_table_and_past_its_ends():
    endings = collections.Counter(check(*random_survey_with_load_draft()) for _ in range(1000))
    wanted = {"loaded", "discharged", "load draft too shallow", "load draft too deep"}
    expect_tried(endings, wanted, times=20)


def level_visit(draft, density, ballast=0, fuel=0):
    return visit_of(*[draft] * 6, density, ballast, fuel)


def upright_visit(bow, middle, stern, density):
    return visit_of(bow, bow, middle, middle, stern, stern, density, 0, 0)


# Every number in these is at the end of its range.
HALF, QUARTER = Fraction(1, 2), Fraction(1, 4)
FRESH, SALT = Fraction("0.95"), Fraction("1.05")
EXTREME_VESSEL = vessel_of(1, "999.999999", 1000, FRESH)
EXTREME_TABLE = [Row(Fraction(0), 0, 150, QUARTER), Row(Fraction(1000), 10**7, 150, QUARTER)]
OVERFULL = level_visit(0, FRESH, ballast=10**7, fuel=10**7)
DEEPEST = level_visit(1000, SALT)
BOW_CLEAR = upright_visit(0, 1000, 1000, SALT)


def test_extreme_weights():
    vessel, table = EXTREME_VESSEL, EXTREME_TABLE
    assert check(vessel, table, OVERFULL, DEEPEST) == "overfull before"
    assert check(vessel, table, level_visit(0, FRESH), DEEPEST) == "loaded"
    for ballast, fuel in [(10**7, 10**6), (10**6, 10**7)]:
        assert check(vessel, table, DEEPEST, level_visit(1000, SALT, ballast, fuel)) == "discharged"
    assert check(vessel, table, OVERFULL, BOW_CLEAR) == "too heavy after"


def test_extreme_limits_on_a_pair():
    listing = visit_of(*[0, 1000] * 3, SALT, 0, 0)
    lenient = EXTREME_VESSEL | {"max_side_difference_m": 1000}
    strict = EXTREME_VESSEL | {"max_side_difference_m": 0}
    assert check(lenient, EXTREME_TABLE, listing, DEEPEST) == "loaded"
    assert check(strict, EXTREME_TABLE, DEEPEST, listing) == "bow apart after"


def test_extreme_load_drafts():
    for load_draft in [Fraction(0), Fraction(1000)]:
        vessel = EXTREME_VESSEL | {"load_draft_m": load_draft}
        assert check(vessel, EXTREME_TABLE, level_visit(0, SALT), DEEPEST) == "loaded"


def steepest_table(first, last):
    return [Row(Fraction(first), 0, 10_000, QUARTER), Row(Fraction(last), 10**7, 10_000, QUARTER)]


def test_most_tonnes_per_cm_only_agrees_with_a_short_table():
    vessel = EXTREME_VESSEL
    assert check(vessel, steepest_table(0, 1000), OVERFULL, DEEPEST) == "shallower row over its slope"
    assert check(vessel, steepest_table(990, 1000), level_visit(990, FRESH), DEEPEST) == "loaded"
    assert check(vessel, steepest_table(660, 670), BOW_CLEAR, DEEPEST) == "too heavy before"


def test_mtc_rises_or_falls_by_its_whole_range_in_the_shortest_table():
    vessel = with_perpendiculars(EXTREME_VESSEL, 2, HALF, 0, -HALF)
    table = [Row(Fraction(500), 0, 10_000, HALF), Row(500 + HALF, 500_000, 10_000, HALF)]
    level, on_end = level_visit(500, SALT), upright_visit(0, 500, 1000, SALT)
    least, most = Fraction(1, 1000), 10**6
    assert check(vessel, with_mtc(table, [least, most]), level, on_end) == "too heavy after"
    assert check(vessel, with_mtc(table, [most, least]), level, on_end) == "too light after"


def test_closest_marks_carry_the_drafts_to_minus_500_and_1500_m():
    vessel = with_perpendiculars(vessel_of(1, 0, 1, 1), 2, HALF, HALF, -HALF)
    stern_down, stern_up = upright_visit(0, 0, 1000, 1), upright_visit(1000, 1000, 0, 1)
    assert check(vessel, EXTREME_TABLE, stern_down, DEEPEST) == "too shallow before"
    assert check(vessel, EXTREME_TABLE, stern_up, DEEPEST) == "too deep before"


def test_table_with_a_row_for_each_millimetre_of_100_m():
    table = [Row(Fraction(mm, 1000), Fraction(mm), 10, 1) for mm in range(100_001)]
    vessel, light = vessel_of(50, 1, 6, 1), level_visit(1, 1)
    assert check(vessel, table, light, level_visit(100, 1)) == "loaded"

    raked, trimmed = with_perpendiculars(vessel, 60, 4, 1, -2), upright_visit(49, 50, 51, 1)
    mtc_table = with_mtc(table, [40 + row.draft for row in table])
    assert check(raked, mtc_table, light, trimmed) == "loaded"
    assert check(raked | {"load_draft_m": Fraction(100)}, mtc_table, light, trimmed) == "loaded"

    last_row_off = table[:-1] + [table[-1]._replace(tonnes_per_cm=16)]
    assert check(vessel, last_row_off, DEEPEST, DEEPEST) == "deeper row over its slope"


# The tests run in the order that they're written, so the same surveys are drawn each time.
for name, test in list(globals().items()):
    if name.startswith("test_"):
        test()
