#!/usr/bin/env python3
"""Runs the built program on a full day, and checks its SVG and tables against the README's rules.

The rules are worked out again here from the input files, with nothing of the program's.
"""
import collections
import json
import os
import random
import re
import subprocess
import sys
import xml.etree.ElementTree as xml

STEMS = int(sys.argv[1]) if len(sys.argv) > 1 else 1500
MARGIN = int(sys.argv[2]) if len(sys.argv) > 2 else 0
KERF = 1
CAUSES = ["grade", "waste", "rejects", "lengths"]
PLOT_LEFT, PLOT_WIDTH = 84, 900
PRICES = os.path.join(os.path.dirname(__file__), "..", "example", "prices.json")
SVG = "{http://www.w3.org/2000/svg}"

with open(PRICES) as prices:
    GRADES = {(grade["species"], grade["name"]): grade for grade in json.load(prices)}


class Stem:
    def __init__(self, rng):
        self.species = rng.choice(["pine", "spruce", "birch"])
        self.length = rng.randrange(800, 2800, 10)
        butt = self.length // 7 + rng.randrange(60)
        self.readings = [
            (cm, round(45 + (butt - 45) * (1 - (cm / self.length) ** 1.3) + rng.gauss(0, 1))
             + (rng.randrange(30) if rng.random() < 0.05 else 0))
            for cm in range(0, self.length + 1, 10)]
        self.zones = []
        for _ in range(rng.randrange(4)):
            start = rng.randrange(self.length - 300)
            kind = rng.choice(["rot", "crook", "dry branches"])
            self.zones.append((kind, start, start + rng.randrange(1, 300)))

        self.cuts, at = [], 0
        names = [name for species, name in GRADES if species == self.species] + ["waste"]
        while at + (length := rng.choice([300, 372, 431, 492, 521])) <= self.length:
            self.cuts.append((at, at + length, rng.choice(names)))
            at += length + KERF

    def measure(self):
        kept = [self.readings[0]]
        for cm, diameter in self.readings[1:]:
            if diameter <= kept[-1][1]:
                kept.append((cm, diameter))
        self.diameters = [
            (low * (end - cm) + high * (cm - start)) // (end - start)
            for (start, low), (end, high) in zip(kept, kept[1:]) for cm in range(start, end)]
        self.diameters += [kept[-1][1]] * (self.length + 1 - len(self.diameters))
        self.slices = [(a * a + a * b + b * b) * 3550 // 1356
                       for a, b in zip(self.diameters, self.diameters[1:])]

    def cents(self, start, end, name):
        """What this log brings as this grade, or None if it misses it."""
        grade = GRADES[self.species, name]
        along = self.diameters[start:end + 1]
        columns = [column for column, length in enumerate(grade["lengths_cm"])
                   if length <= end - start <= length + grade["overlength_cm"]]
        rows = [row for row in grade["prices"] if row["top_mm"] <= min(along)]
        if not columns or not rows or max(along) > grade.get("max_diameter_mm", max(along)):
            return None
        for kind in {zone[0] for zone in self.zones}:
            affected = {cm for each, low, high in self.zones if each == kind
                        for cm in range(max(low, start), min(high, end))}
            if len(affected) > grade.get("max_defect_cm", {}).get(kind, 0):
                return None
        price = rows[-1]["eur_per_m3"][columns[-1]]
        return sum(self.slices[start:end]) // 1000 * price // 10_000 if price else None

    def has_margin(self, start, end, name):
        grade = GRADES[self.species, name]
        margin = min(MARGIN, grade["overlength_cm"] // 2)
        return any(length + margin <= end - start <= length + grade["overlength_cm"] - margin
                   for length in grade["lengths_cm"])

    def offers(self, start, end):
        """What this log brings as each grade that it meets."""
        return {name: cents for species, name in GRADES if species == self.species
                if (cents := self.cents(start, end, name)) is not None}

    def paid(self, start, end, name):
        """What one of the operator's logs brings. It's downgraded if it has to be."""
        offers = self.offers(start, end)
        return offers.get(name, min(offers.values(), default=0))

    def cm3(self, start, end):
        return sum(self.slices[start:end]) // 1000


def write(name, heading, rows):
    with open(name, "w") as file:
        file.write(heading + "\n")
        file.writelines(",".join(map(str, row)) + "\n" for row in rows)


def texts(panel, css_class):
    return [text.text for text in panel.iter(SVG + "text") if text.get("class") == css_class]


def cents_in(text):
    amount = re.search(r"€([\d,.]+)", text)
    return int(re.sub(r"\D", "", amount[1])) if amount else 0


def drawn_logs(panel):
    """The logs of the upper band and the lower one, as (start, end, grade, cents)."""
    bands = []
    for shape in panel:
        if shape.get("class") == "waste":
            bands.append([])
        elif bands and shape.tag == SVG + "g":
            name, start, end = re.match(r"(.*), (\d+)–(\d+) cm", shape[0].text).groups()
            bands[-1].append((int(start), int(end), name, cents_in(shape[0].text)))
    return bands


def shapes(panel, css_class):
    return [shape for shape in panel.iter() if shape.get("class", "").split()[:1] == [css_class]]


def points(line):
    return [tuple(map(float, point.split(","))) for point in line.get("points").split()]


def is_near(drawn, exact):
    """Pixels are written to a tenth."""
    return all(abs(a - b) < 0.051
               for got, wanted in zip(drawn, exact, strict=True) for a, b in zip(got, wanted))


def check_picture(panel, stem, actual, best, longest):
    """Every shape is where its numbers say, on the day's length scale and its own diameter scale."""
    def x(cm):
        return PLOT_LEFT + PLOT_WIDTH * cm / longest

    def covers(css_class, stretches):
        drawn = [(float(box.get("x")), float(box.get("width"))) for box in shapes(panel, css_class)]
        return is_near(drawn, [(x(start), x(end) - x(start)) for start, end in stretches])

    assert covers("waste", [(0, stem.length)] * 2)
    assert covers("log", [log[:2] for log in actual + best])
    assert covers("defect", [zone[1:] for zone in sorted(stem.zones, key=lambda zone: zone[1])])
    assert covers("reject", [(start, end) for start, end, name in stem.cuts
                             if name != "waste" and stem.cents(start, end, name) is None])

    levels = [int(label.removesuffix(" mm")) for label in texts(panel, "tick right")]
    grid = [points(line) for line in shapes(panel, "grid")]
    heights = [left[1] for left, right in grid if left[1] == right[1]]

    def y(mm):
        return heights[0] + (heights[-1] - heights[0]) * mm / levels[-1]

    assert is_near([heights], [map(y, levels)]) and len(heights) == len(levels)
    assert max(mm for _, mm in stem.readings) <= levels[-1]
    assert is_near([left for left, right in grid if left[0] == right[0]],
                   [(x(100 * int(label.removesuffix(" m"))), heights[-1])
                    for label in texts(panel, "tick middle")])

    [measured], [smoothed] = shapes(panel, "measured"), shapes(panel, "smoothed")
    assert is_near(points(measured), [(x(cm), y(mm)) for cm, mm in stem.readings])
    assert is_near(points(smoothed), [(x(cm), y(stem.diameters[cm])) for cm, _ in stem.readings])


def check_causes(panel, stem, loss):
    """Returns the four causes. The searches behind the others are modeled in src/causes.tests."""
    shown = {text.split()[0]: cents_in(text) for text in texts(panel, "cause right")}
    assert list(shown) == [cause for cause in CAUSES if shown.get(cause, 0) > 0]
    assert sum(shown.values()) == loss
    assert shown.get("grade", 0) == sum(
        max(offers.values()) - offers[name] for start, end, name in stem.cuts
        if name in (offers := stem.offers(start, end)))
    return [shown.get(cause, 0) for cause in CAUSES]


def add_up(amounts, stem, plan, logs):
    """Counts the logs of plan 0 (cut) or 1 (best) in `amounts`."""
    waste = amounts[stem.species, "waste", ""][plan]
    waste[1] += stem.cm3(0, stem.length)
    for start, end, name, cents in logs:
        if stem.cents(start, end, name) is not None:
            listed = max(cm for cm in GRADES[stem.species, name]["lengths_cm"] if cm <= end - start)
            for column, more in enumerate([1, stem.cm3(start, end), cents]):
                amounts[stem.species, name, listed][plan][column] += more
            waste[1] -= stem.cm3(start, end)


def check_plans(panel, stem, actual, best):
    """Returns both plans' values, the loss and its causes."""
    assert [(start, end, cents) for start, end, _, cents in actual] == [
        (start, end, stem.paid(start, end, name)) for start, end, name in stem.cuts
        if name != "waste"]
    assert all(cents == stem.cents(start, end, name) for start, end, name, cents in best)
    assert all(stem.has_margin(start, end, name) or (start, end) in [log[:2] for log in actual]
               for start, end, name, _ in best)
    assert all(a[1] + KERF <= b[0] for a, b in zip(best, best[1:]))

    for logs, sums in zip([actual, best], texts(panel, "small quiet right"), strict=True):
        in_logs, sawn, wasted = map(int, re.findall(r"-?\d+", sums))
        assert in_logs == sum(end - start for start, end, _, _ in logs)
        assert in_logs + sawn + wasted == stem.length and min(sawn, wasted) >= 0
        reach = {cm for start, end, _, _ in logs for cm in range(start - KERF, end + KERF)}
        assert wasted == len(set(range(stem.length)) - reach)

    values = [sum(log[3] for log in logs) for logs in [actual, best]]
    assert values == [cents_in(text) for text in texts(panel, "heading right")]
    assert values[1] >= sum(max(stem.offers(*log[:2]).values(), default=0) for log in actual)
    [loss] = texts(panel, "heading right bad") + texts(panel, "heading right good")
    assert cents_in(loss) == values[1] - values[0] >= 0
    return [*values, cents_in(loss), *check_causes(panel, stem, cents_in(loss))]


def euros(cents):
    return f"{cents // 100}.{cents % 100:02}"


def m3(cm3):
    return f"{cm3 // 10**6}.{cm3 // 1000 % 1000:03}"


def percent(part, whole):
    return f"({part * 100 // whole}.{part * 1000 // whole % 10}%)"


def check_bars(cards, labels, sizes):
    """The bars have these labels, begin in line, and are all on one scale."""
    assert [label.replace(",", "") for card in cards for label in texts(card, "bar-label")] == labels
    bars = [bar for card in cards for bar in shapes(card, "bar")]
    assert len({bar.get("x") for bar in bars}) == 1
    widths = [float(bar.get("width")) for bar in bars]
    assert max(widths) > 100
    assert all(abs(width - max(widths) * size / max(sizes)) < 0.11
               for width, size in zip(widths, sizes, strict=True))


def run(*options):
    return subprocess.run([os.environ["PROGRAM"], "--stems", "stems.csv", "--defects", "defects.csv",
                           "--cuts", "cuts.csv", "--prices", PRICES, "--margin", str(MARGIN), *options],
                          check=True, stdout=subprocess.PIPE, text=True).stdout


def table(name):
    return [line.split(",") for line in run("--table", name).splitlines()[1:]]


rng = random.Random(1)
stems = {str(number): Stem(rng) for number in range(STEMS)}
longest = max(stem.length for stem in stems.values())
write("stems.csv", "stem,species,position_cm,diameter_mm",
      ((name, stem.species, *reading) for name, stem in stems.items() for reading in stem.readings))
write("defects.csv", "stem,defect,from_cm,to_cm",
      ((name, *zone) for name, stem in stems.items() for zone in stem.zones))
write("cuts.csv", "stem,length_cm,grade",
      ((name, end - start, grade) for name, stem in stems.items() for start, end, grade in stem.cuts))
run("-o", "day.svg")

# For each species, grade and length, each plan's logs, cubic centimeters and cents.
amounts = collections.defaultdict(lambda: [[0, 0, 0], [0, 0, 0]])
species_order = list(dict.fromkeys(stem.species for stem in stems.values()))

chart = xml.parse("day.svg").getroot()
rows, summaries, bottom = [], [], 0
for panel in chart.findall(SVG + "g"):
    for heading in texts(panel, "heading"):
        name = re.search(r"Stem (\d+),", heading)[1]
        stem = stems.pop(name)
        stem.measure()
        actual, best = drawn_logs(panel)
        check_picture(panel, stem, actual, best, longest)
        rows.append([name, stem.species, *check_plans(panel, stem, actual, best)])
        add_up(amounts, stem, 0, actual)
        add_up(amounts, stem, 1, best)
    if shapes(panel, "summary"):
        assert not rows, "the summary isn't above the panels"
        summaries.append(panel)
    for card in shapes(panel, "card") + shapes(panel, "summary"):
        top = int(re.search(r" (\d+)\)", panel.get("transform"))[1])
        assert top >= bottom, "a panel hides the one before it"
        bottom = top + float(card.get("height"))

assert not stems, "a stem was left out"
assert bottom <= int(chart.get("height")), "a panel is off the page"
losses = [row[4] for row in rows]
assert losses == sorted(losses, reverse=True)
assert [cents_in(text) for text in texts(chart, "title right bad")] == [sum(losses)]

assert table("stems") == [[*row[:2], *map(euros, row[2:])] for row in rows]
keys = [key for species in species_order
        for key in [(species, name, cm) for (each, name), grade in GRADES.items() if each == species
                    for cm in grade["lengths_cm"]] + [(species, "waste", "")] if key in amounts]
assert table("logs") == [
    [*map(str, key), *(cell for logs, cm3, cents in amounts[key]
                       for cell in [str(logs), m3(cm3), euros(cents)])] for key in keys]

# The chart and both tables agree on what each plan is worth.
cut, best, loss, *causes = map(sum, zip(*(row[2:] for row in rows)))
assert [sum(amount[plan][2] for amount in amounts.values()) for plan in [0, 1]] == [cut, best]
assert list(map(cents_in, texts(chart, "totals")[0].split(" of a possible "))) == [cut, best]
assert (f"margin of {MARGIN} cm" in texts(chart, "totals")[0]) == (MARGIN > 0)

check_bars(summaries[:1], [f"€{euros(cents)} {percent(cents, loss)}" for cents in causes], causes)
labels, volumes = [], []
for card, species in zip(summaries[1:], species_order, strict=True):
    names = list(dict.fromkeys(name for each, name, _ in keys if each == species))
    pairs = [sum(amounts[key][plan][1] for key in keys if key[:2] == (species, name))
             for name in names for plan in [0, 1]]
    whole = sum(pairs[::2])
    assert texts(card, "summary-title") == [f"{m3(whole)} m³ of {species}, by grade"]
    assert texts(card, "pair right") == names
    assert texts(card, "small quiet") == ["Cut", "Best"] * len(names)
    labels += [f"{m3(cm3)} m³ {percent(cm3, whole)}" for cm3 in pairs]
    volumes += pairs
check_bars(summaries[1:], labels, volumes)
