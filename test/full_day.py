#!/usr/bin/env python3
"""Runs the built program on a full day, and checks the finished SVG against the README's rules.

The rules are worked out again here from the input files, with nothing of the program's.
"""
import json
import os
import random
import re
import subprocess
import sys
import xml.etree.ElementTree as xml

STEMS = int(sys.argv[1]) if len(sys.argv) > 1 else 1500
KERF = 1
PLOT_LEFT, PLOT_WIDTH = 84, 900
PRICES = os.path.join(os.path.dirname(__file__), "..", "example", "prices.json")
SVG = "{http://www.w3.org/2000/svg}"

with open(PRICES) as prices:
    GRADES = {(grade["species"], grade["name"]): grade for grade in json.load(prices)}


class Stem:
    def __init__(self, rng):
        self.species = rng.choice(["pine", "spruce", "birch"])
        self.length = rng.randrange(800, 2800, 10)
        butt = self.length // 7 + rng.randrange(60)
        self.readings = [
            (cm, round(45 + (butt - 45) * (1 - (cm / self.length) ** 1.3) + rng.gauss(0, 1))
             + (rng.randrange(30) if rng.random() < 0.05 else 0))
            for cm in range(0, self.length + 1, 10)]
        self.zones = []
        for _ in range(rng.randrange(4)):
            start = rng.randrange(self.length - 300)
            kind = rng.choice(["rot", "crook", "dry branches"])
            self.zones.append((kind, start, start + rng.randrange(1, 300)))

        self.cuts, at = [], 0
        names = [name for species, name in GRADES if species == self.species] + ["waste"]
        while at + (length := rng.choice([300, 372, 431, 492, 521])) <= self.length:
            self.cuts.append((at, at + length, rng.choice(names)))
            at += length + KERF

    def measure(self):
        kept = [self.readings[0]]
        for cm, diameter in self.readings[1:]:
            if diameter <= kept[-1][1]:
                kept.append((cm, diameter))
        self.diameters = [
            (low * (end - cm) + high * (cm - start)) // (end - start)
            for (start, low), (end, high) in zip(kept, kept[1:]) for cm in range(start, end)]
        self.diameters += [kept[-1][1]] * (self.length + 1 - len(self.diameters))
        self.slices = [(a * a + a * b + b * b) * 3550 // 1356
                       for a, b in zip(self.diameters, self.diameters[1:])]

    def cents(self, start, end, name):
        """What this log brings as this grade, or None if it misses it."""
        grade = GRADES[self.species, name]
        along = self.diameters[start:end + 1]
        columns = [column for column, length in enumerate(grade["lengths_cm"])
                   if length <= end - start <= length + grade["overlength_cm"]]
        rows = [row for row in grade["prices"] if row["top_mm"] <= min(along)]
        if not columns or not rows or max(along) > grade.get("max_diameter_mm", max(along)):
            return None
        for kind in {zone[0] for zone in self.zones}:
            affected = {cm for each, low, high in self.zones if each == kind
                        for cm in range(max(low, start), min(high, end))}
            if len(affected) > grade.get("max_defect_cm", {}).get(kind, 0):
                return None
        price = rows[-1]["eur_per_m3"][columns[-1]]
        return sum(self.slices[start:end]) // 1000 * price // 10_000 if price else None

    def paid(self, start, end, name):
        """The same for one of the operator's logs, which is downgraded if it has to be."""
        offers = {each: self.cents(start, end, each)
                  for species, each in GRADES if species == self.species}
        if offers[name] is not None:
            return offers[name]
        return min((cents for cents in offers.values() if cents is not None), default=0)


def write(name, heading, rows):
    with open(name, "w") as file:
        file.write(heading + "\n")
        file.writelines(",".join(map(str, row)) + "\n" for row in rows)


def texts(panel, css_class):
    return [text.text for text in panel.iter(SVG + "text") if text.get("class") == css_class]


def cents_in(text):
    amount = re.search(r"€([\d,.]+)", text)
    return int(re.sub(r"\D", "", amount[1])) if amount else 0


def drawn_logs(panel):
    """The logs of the upper band and the lower one, as (start, end, grade, cents)."""
    bands = []
    for shape in panel:
        if shape.get("class") == "waste":
            bands.append([])
        elif bands and shape.tag == SVG + "g":
            name, start, end = re.match(r"(.*), (\d+)–(\d+) cm", shape[0].text).groups()
            bands[-1].append((int(start), int(end), name, cents_in(shape[0].text)))
    return bands


def shapes(panel, css_class):
    return [shape for shape in panel.iter() if shape.get("class", "").split()[:1] == [css_class]]


def points(line):
    return [tuple(map(float, point.split(","))) for point in line.get("points").split()]


def is_near(drawn, exact):
    """Pixels are written to a tenth."""
    return all(abs(a - b) < 0.051
               for got, wanted in zip(drawn, exact, strict=True) for a, b in zip(got, wanted))


def check_picture(panel, stem, actual, best):
    """Every shape is where its numbers say, on the day's length scale and its own diameter scale."""
    def x(cm):
        return PLOT_LEFT + PLOT_WIDTH * cm / LONGEST

    def covers(css_class, stretches):
        drawn = [(float(box.get("x")), float(box.get("width"))) for box in shapes(panel, css_class)]
        return is_near(drawn, [(x(start), x(end) - x(start)) for start, end in stretches])

    assert covers("waste", [(0, stem.length)] * 2)
    assert covers("log", [log[:2] for log in actual + best])
    assert covers("defect", [zone[1:] for zone in sorted(stem.zones, key=lambda zone: zone[1])])
    assert covers("reject", [(start, end) for start, end, name in stem.cuts
                             if name != "waste" and stem.cents(start, end, name) is None])

    levels = [int(label.removesuffix(" mm")) for label in texts(panel, "tick right")]
    grid = [points(line) for line in shapes(panel, "grid")]
    heights = [left[1] for left, right in grid if left[1] == right[1]]

    def y(mm):
        return heights[0] + (heights[-1] - heights[0]) * mm / levels[-1]

    assert is_near([heights], [map(y, levels)]) and len(heights) == len(levels)
    assert max(mm for _, mm in stem.readings) <= levels[-1]
    assert is_near([left for left, right in grid if left[0] == right[0]],
                   [(x(100 * int(label.removesuffix(" m"))), heights[-1])
                    for label in texts(panel, "tick middle")])

    [measured], [smoothed] = shapes(panel, "measured"), shapes(panel, "smoothed")
    assert is_near(points(measured), [(x(cm), y(mm)) for cm, mm in stem.readings])
    assert is_near(points(smoothed), [(x(cm), y(stem.diameters[cm])) for cm, _ in stem.readings])


def check(panel, stem):
    """Returns the stem's loss."""
    stem.measure()
    actual, best = drawn_logs(panel)
    check_picture(panel, stem, actual, best)
    assert [(start, end, cents) for start, end, _, cents in actual] == [
        (start, end, stem.paid(start, end, name)) for start, end, name in stem.cuts
        if name != "waste"]
    assert all(cents == stem.cents(start, end, name) for start, end, name, cents in best)
    assert all(a[1] + KERF <= b[0] for a, b in zip(best, best[1:]))

    for logs, sums in zip([actual, best], texts(panel, "small quiet right"), strict=True):
        in_logs, sawn, wasted = map(int, re.findall(r"-?\d+", sums))
        assert in_logs == sum(end - start for start, end, _, _ in logs)
        assert in_logs + sawn + wasted == stem.length and min(sawn, wasted) >= 0
        reach = {cm for start, end, _, _ in logs for cm in range(start - KERF, end + KERF)}
        assert wasted == len(set(range(stem.length)) - reach)

    values = [sum(log[3] for log in logs) for logs in [actual, best]]
    assert values == [cents_in(text) for text in texts(panel, "heading right")]
    [loss] = texts(panel, "heading right bad") + texts(panel, "heading right good")
    assert cents_in(loss) == values[1] - values[0] >= 0
    return cents_in(loss)


rng = random.Random(1)
stems = {str(number): Stem(rng) for number in range(STEMS)}
LONGEST = max(stem.length for stem in stems.values())
write("stems.csv", "stem,species,position_cm,diameter_mm",
      ((name, stem.species, *reading) for name, stem in stems.items() for reading in stem.readings))
write("defects.csv", "stem,defect,from_cm,to_cm",
      ((name, *zone) for name, stem in stems.items() for zone in stem.zones))
write("cuts.csv", "stem,length_cm,grade",
      ((name, end - start, grade) for name, stem in stems.items() for start, end, grade in stem.cuts))
subprocess.run([os.environ["PROGRAM"], "--stems", "stems.csv", "--defects", "defects.csv",
                "--cuts", "cuts.csv", "--prices", PRICES, "-o", "day.svg"], check=True)

chart = xml.parse("day.svg").getroot()
losses, bottom = [], 0
for panel in chart.findall(SVG + "g"):
    for heading in texts(panel, "heading"):
        losses.append(check(panel, stems.pop(re.search(r"Stem (\d+),", heading)[1])))
        top = int(re.search(r" (\d+)\)", panel.get("transform"))[1])
        assert top >= bottom, "a panel hides the one before it"
        bottom = top + float(shapes(panel, "card")[0].get("height"))

assert not stems, "a stem was left out"
assert bottom <= int(chart.get("height")), "a panel is off the page"
assert losses == sorted(losses, reverse=True)
assert [cents_in(text) for text in texts(chart, "title right bad")] == [sum(losses)]
