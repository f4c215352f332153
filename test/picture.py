#!/usr/bin/env python3
"""Reads the built program's pictures with an XML parser, and compares them with its reports."""
import hashlib
import os
import re
import subprocess
import xml.etree.ElementTree as ElementTree

SVG = "{http://www.w3.org/2000/svg}"
RED, BLUE = "#ff3b3b", "#4cc2ff"
MOST = 2**63 - 1


def run(arguments):
    command = [os.environ["PROGRAM"], "-o", "eye.svg", *arguments.split()]
    report = subprocess.run(command, check=True, stdout=subprocess.PIPE, text=True).stdout
    with open("eye.svg", "rb") as picture:
        return report, picture.read()


def check(arguments):
    """Returns how many edges are red and how many are blue."""
    report, picture = run(arguments)
    assert run(arguments) == (report, picture), f"{arguments}: a second run differs"

    violations, edges = map(int, re.match(r"Violations: (\d+) of (\d+) edge", report).groups())
    groups = {group.get("stroke"): group for group in ElementTree.fromstring(picture).iter(SVG + "g")}
    red, blue = len(groups[RED]), len(groups[BLUE])
    assert (red, red + blue) == (violations, edges), f"{arguments}: {red} red, {blue} blue: {report}"
    assert picture.count(RED.encode()) == 1, f"{arguments}: something else is red"
    return red, blue


red, blue = check("--ui 100000 --setup 25000 --hold 20000 --bits 1000000 --jitter 4000 --wander 24000")
assert 0 < red < blue

# The optimized build gives the picture that this seed always has.
with open("eye.svg", "rb") as saved:
    fingerprint = hashlib.sha256(saved.read()).hexdigest()
assert (red, blue) == (7441, 492865), f"a million bits now give {red} red edges and {blue} blue"
assert fingerprint == "5084177ae18f6f4c37a43abc6acc94d3e29254c037530a57afd85ac4bf22288f", fingerprint

assert check("--ui 100 --setup 10 --hold 10 --bits 1") == (0, 0)

red, blue = check(f"--ui 1 --setup {MOST} --hold {MOST}")
assert red > 0 and blue == 0

red, blue = check(
    f"--ui {MOST} --setup {MOST // 4} --hold {MOST // 4} --jitter {MOST // 32} --wander {MOST // 2}"
    f" --seed {2**64 - 1}"
)
assert red > 0 and blue > 0
