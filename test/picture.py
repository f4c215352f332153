#!/usr/bin/env python3
"""Reads the built program's pictures with an XML parser, and compares them with its reports."""
import hashlib
import os
import re
import subprocess
import xml.etree.ElementTree as ElementTree

SVG = "{http://www.w3.org/2000/svg}"
RED, BLUE = "#ff3b3b", "#4cc2ff"
MOST = 2**63 - 1


def run(arguments):
    command = [os.environ["PROGRAM"], "-o", "eye.svg", *arguments.split()]
    report = subprocess.run(command, check=True, stdout=subprocess.PIPE, text=True).stdout
    with open("eye.svg", "rb") as picture:
        return report, picture.read()


def check_heading(root, report):
    """The report's lines are in order above the plot, and a slip's band has a row to itself."""
    texts = root.findall(SVG + "text")
    assert [text.text for text in texts] == report.splitlines(), report

    _, *bands = root.findall(SVG + "rect")
    assert len(bands) == len(texts) - 2, report
    for band in bands:
        top = float(band.get("y"))
        bottom = top + float(band.get("height"))
        label = next(text for text in root.iter(SVG + "text") if "clock edge" in text.text)
        label_y = float(root.find(SVG + "svg").get("y")) + float(label.get("y"))

        # Text reaches up to 13 above its baseline, and 4 below.
        assert float(texts[1].get("y")) + 4 <= top and bottom <= label_y - 13
        assert top + 13 <= float(texts[2].get("y")) <= bottom - 4
        assert band.get("fill") != texts[2].get("fill")


def check(arguments):
    """Returns how many edges are red and how many are blue."""
    report, picture = run(arguments)
    assert run(arguments) == (report, picture), f"{arguments}: a second run differs"

    violations, edges = map(int, re.match(r"Violations: (\d+) of (\d+) edge", report).groups())
    root = ElementTree.fromstring(picture)
    check_heading(root, report)
    groups = {group.get("stroke"): group for group in root.iter(SVG + "g")}
    red, blue = len(groups[RED]), len(groups[BLUE])
    assert (red, red + blue) == (violations, edges), f"{arguments}: {red} red, {blue} blue: {report}"
    assert picture.count(RED.encode()) == 1, f"{arguments}: something else is red"
    return red, blue


red, blue = check("--ui 100000 --setup 25000 --hold 20000 --bits 1000000 --jitter 4000 --wander 24000")
assert 0 < red < blue

# The optimized build gives the picture that this seed always has.
with open("eye.svg", "rb") as saved:
    fingerprint = hashlib.sha256(saved.read()).hexdigest()
assert (red, blue) == (7441, 492865), f"a million bits now give {red} red edges and {blue} blue"
assert fingerprint == "5084177ae18f6f4c37a43abc6acc94d3e29254c037530a57afd85ac4bf22288f", fingerprint

assert check("--ui 100 --setup 10 --hold 10 --bits 1") == (0, 0)

red, blue = check(f"--ui 1 --setup {MOST} --hold {MOST}")
assert red > 0 and blue == 0

red, blue = check(
    f"--ui {MOST} --setup {MOST // 4} --hold {MOST // 4} --jitter {MOST // 32} --wander {MOST // 2}"
    f" --seed {2**64 - 1}"
)
assert red > 0 and blue > 0

# These have slips. The shortest unit intervals put the clock edge, and so its label, off center.
for mask in ["--ui 1 --setup 0 --hold 0", "--ui 3 --setup 0 --hold 0", "--ui 100 --setup 70 --hold 5"]:
    assert "\nSlips: " in run(f"{mask} --jitter 50")[0]
    check(f"{mask} --jitter 50")
