#!/usr/bin/env python3
"""Reads the built program's pictures with an XML parser, and compares them with its reports."""
import hashlib
import itertools
import os
import re
import subprocess
import xml.etree.ElementTree as ElementTree

SVG = "{http://www.w3.org/2000/svg}"
RED, BLUE = "#ff3b3b", "#4cc2ff"
MOST = 2**63 - 1


def run(arguments):
    command = [os.environ["PROGRAM"], "-o", "eye.svg", *arguments.split()]
    report = subprocess.run(command, check=True, stdout=subprocess.PIPE, text=True).stdout
    with open("eye.svg", "rb") as picture:
        return report, picture.read()


def check_heading(root, report):
    """The report's lines are in order above the plot, and a slip's band has a row to itself."""
    texts = root.findall(SVG + "text")
    assert [text.text for text in texts] == report.splitlines(), report

    _, *bands = root.findall(SVG + "rect")
    assert len(bands) == report.count("\nSlips: "), report
    for band in bands:
        top = float(band.get("y"))
        bottom = top + float(band.get("height"))
        label = next(text for text in root.iter(SVG + "text") if "clock edge" in text.text)
        label_y = float(root.find(SVG + "svg").get("y")) + float(label.get("y"))

        # Text reaches up to 13 above its baseline, and 4 below.
        assert float(texts[1].get("y")) + 4 <= top and bottom <= label_y - 13
        assert top + 13 <= float(texts[2].get("y")) <= bottom - 4
        assert band.get("fill") != texts[2].get("fill")


def text_width(text):
    """In font sizes. It's a little more than in DejaVu Sans, which is a wide font."""
    widths = {" ,.:'·ijl": 0.34, "()-‹›frt": 0.42, "mw%MW": 1.0, "ABCEPRSTV": 0.7}
    return sum(next((widths[some] for some in widths if char in some), 0.64) for char in text)


def text_boxes(element, x=0.0, y=0.0, size=14.0):
    """Yields each text, with its left, top, right and bottom in the whole picture."""
    size = float(element.get("font-size", size))
    if element.tag == SVG + "text":
        width = size * text_width(element.text) * (1.15 if element.get("font-weight") else 1)
        anchor = {"start": 0, "middle": 0.5, "end": 1}[element.get("text-anchor", "start")]
        left = x + float(element.get("x", 0)) - anchor * width
        baseline = y + float(element.get("y")) + float(element.get("dy", 0))
        yield element.text, left, baseline - 0.93 * size, left + width, baseline + 0.24 * size

    right, down = map(float, re.findall(r"\d+", element.get("transform", "0 0")))
    for child in element:
        yield from text_boxes(child, x + right, y + down, size)


def check_layout(root, arguments):
    """No text overlaps or is cut off."""
    boxes = list(text_boxes(root))
    width, height = float(root.get("width")), float(root.get("height"))
    for text, left, top, right, bottom in boxes:
        assert 0 <= left and right <= width and 0 <= top and bottom <= height, f"{arguments}: {text}"
    for a, b in itertools.combinations(boxes, 2):
        is_apart = a[3] <= b[1] or b[3] <= a[1] or a[4] <= b[2] or b[4] <= a[2]
        assert is_apart, f"{arguments}: {a} overlaps {b}"


def check(arguments):
    """Returns how many edges are red and how many are blue."""
    report, picture = run(arguments)
    assert run(arguments) == (report, picture), f"{arguments}: a second run differs"

    violations, edges = map(int, re.match(r"Violations: (\d+) of (\d+) edge", report).groups())
    root = ElementTree.fromstring(picture)
    check_heading(root, report)
    check_layout(root, arguments)
    groups = {group.get("stroke"): group for group in root.iter(SVG + "g")}
    red, blue = len(groups[RED]), len(groups[BLUE])
    assert (red, red + blue) == (violations, edges), f"{arguments}: {red} red, {blue} blue: {report}"
    assert picture.count(RED.encode()) == 1, f"{arguments}: something else is red"
    return red, blue


red, blue = check("--ui 100000 --setup 25000 --hold 20000 --bits 1000000 --jitter 4000 --wander 24000")
assert 0 < red < blue

# The optimized build gives the picture that this seed always has.
with open("eye.svg", "rb") as saved:
    fingerprint = hashlib.sha256(saved.read()).hexdigest()
assert (red, blue) == (7441, 492865), f"a million bits now give {red} red edges and {blue} blue"
assert fingerprint == "5084177ae18f6f4c37a43abc6acc94d3e29254c037530a57afd85ac4bf22288f", fingerprint

assert check("--ui 100 --setup 10 --hold 10 --bits 1") == (0, 0)

red, blue = check(f"--ui 1 --setup {MOST} --hold {MOST}")
assert red > 0 and blue == 0

red, blue = check(
    f"--ui {MOST} --setup {MOST // 4} --hold {MOST // 4} --jitter {MOST // 32} --wander {MOST // 2}"
    f" --seed {2**64 - 1}"
)
assert red > 0 and blue > 0

# These have slips. The shortest unit intervals put the clock edge, and so its label, off center.
for mask in ["--ui 1 --setup 0 --hold 0", "--ui 3 --setup 0 --hold 0", "--ui 100 --setup 70 --hold 5"]:
    assert "\nSlips: " in run(f"{mask} --jitter 50")[0]
    check(f"{mask} --jitter 50")

# The clock edge, and so the middle of the mask's label, is at the plot's left side.
shortest = "--ui 1 --setup 0 --hold 0 --bits 20"
assert run(shortest)[0] == (
    "Violations: 11 of 11 edges\nWorst margin: 0 fs, exactly on the mask (bit 2, folded to 0 fs)\n"
)
assert check(shortest) == (11, 0)


def check_tracking(arguments, time_constant):
    """Checks the plots' sizes too, and returns the report."""
    tracked = f"{arguments} --track {time_constant}"
    check(tracked)
    report, picture = run(tracked)
    root = ElementTree.fromstring(picture)
    eye = root.find(SVG + "svg")
    assert (eye.get("width"), eye.get("height")) == ("800", "400")

    _, plot = picture.split(b'<g id="shift-plot"')
    assert len(plot) < 60_000, f"{tracked}: the plot takes {len(plot)} bytes"
    return report


typical = "--ui 100000 --setup 20000 --hold 20000"
assert "Slips" not in check_tracking(f"{typical} --bits 1000000 --jitter 3000 --wander 9000", 133)
assert "of 0 edges" in check_tracking(f"{typical} --bits 1 --wander 30", MOST)
assert "of 1 edge" in check_tracking(f"{typical} --bits 2 --jitter 200 --seed 25", 1)
assert "offset 0 to 0 fs" in check_tracking(typical, 8)
for unit_interval in [1, 2, 3]:
    assert "Slips" in check_tracking(f"--ui {unit_interval} --setup 0 --hold 0 --jitter 50", 2)

# Every length of label, on the second plot's scale and in the Tracking line.
for digits in range(19):
    check_tracking(f"--ui {10**digits} --setup 0 --hold 0 --bits 300 --wander {8 * 10**digits}", 2)

# A clock that's outrun drifts further than 64 bits hold, and the run isn't refused.
report = check_tracking(
    f"--ui {MOST} --setup {MOST} --hold {MOST} --bits 100000 --jitter {MOST // 8}"
    f" --wander {MOST // 2} --wander-period 2 --seed {2**64 - 1}",
    1,
)
assert max(int(number) for number in re.findall(r"\d+", report.splitlines()[-1])) > 2**64, report


def check_thinning(arguments, target):
    """Checks the Showing line against the eye, and returns how many edges are red and blue."""
    thinned = f"{arguments} --thin {target}"
    report, picture = run(thinned)
    assert report == run(arguments)[0], f"{thinned}: the report changed"

    violations, edges = map(int, re.match(r"Violations: (\d+) of (\d+) edge", report).groups())
    root = ElementTree.fromstring(picture)
    check_heading(root, report)
    check_layout(root, thinned)
    groups = {group.get("stroke"): group for group in root.iter(SVG + "g")}
    red, blue = len(groups[RED]), len(groups[BLUE])
    assert red == violations, f"{thinned}: {red} red: {report}"

    # It's in the row under the settings.
    texts = list(text_boxes(root))
    lines = [text for text, *_ in texts]
    colors = f": {red} of {violations} red, {blue} of {edges - violations} blue" if violations else ""
    at = lines.index(f"Showing {red + blue} of {edges} edges (thin {target}){colors}")
    assert lines[at - 1].startswith(("jitter ", "track ")), f"{thinned}: {lines[at - 1]}"
    assert texts[at][1] == texts[at - 1][1] and 0 < texts[at][2] - texts[at - 1][4] < 10, thinned
    return red, blue


link = "--ui 100000 --setup 25000 --hold 20000"
assert check_thinning(f"{link} --bits 1000000 --jitter 2000 --wander 10000 --seed 1", 2000) == (0, 2001)
red, blue = check_thinning(f"{link} --bits 1000000 --jitter 4000 --wander 24000", 2000)
assert red == 7441 and 0 < blue < 2000

# With and without each of the lines that move the rest of the picture.
for noise, tracking in itertools.product(["--jitter 2000", "--jitter 30000"], ["", "--track 8"]):
    assert ("Slips" in run(f"{link} {noise} {tracking}")[0]) == (noise == "--jitter 30000")
    check_thinning(f"{link} {noise} {tracking}", 100)


def lengthen_counts(root):
    """Gives each count of edges or bits as many digits as it can have in the longest run."""
    for text in root.iter(SVG + "text"):
        if text.text.startswith(("Violations", "Worst", "Slips", "Showing")):
            text.text = re.sub(r"\b\d+\b(?! fs)", "99999999", text.text)
        text.text = re.sub(r"· bits \d+", "· bits 100000000", text.text)


# Whatever the options: each place that the clock edge can have, the shortest and the longest
# numbers, and every mix of the lines that a picture may have.
showing_lines = set()
for unit_interval, window, noise, tracking, thinning in itertools.product(
    [1, 2, 3, 5, 100_000, MOST],
    [0, MOST // 4, MOST],
    [
        "--bits 1",
        "--bits 100",
        f"--bits 100 --jitter {MOST // 8} --wander {MOST // 2} --wander-period {MOST} --seed {2**64 - 1}",
    ],
    ["", "--track 1", f"--track {MOST}"],
    ["", "--thin 1"],
):
    arguments = f"--ui {unit_interval} --setup {window} --hold {window} {noise} {tracking} {thinning}"
    picture = run(arguments)[1]
    root = ElementTree.fromstring(picture)
    lengthen_counts(root)
    check_layout(root, arguments)
    if b">Showing " in picture:
        showing_lines.add((b" blue<" in picture, b">Slips: " in picture, tracking != ""))
assert len(showing_lines) >= 6, showing_lines
