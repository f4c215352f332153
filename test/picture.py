#!/usr/bin/env python3
"""Reads the built program's pictures with an XML parser, and compares them with its reports.

Each test_ function chooses some runs, and `checked_run` lists what has to hold of a picture.
"""
import functools
import hashlib
import itertools
import os
import re
import subprocess
import xml.etree.ElementTree as ElementTree

SVG = "{http://www.w3.org/2000/svg}"
RED, BLUE = "#ff3b3b", "#4cc2ff"
MOST = 2**63 - 1
TEN_GIGABITS = "--ui 100000 --setup 25000 --hold 20000"
FAILING_MILLION = f"{TEN_GIGABITS} --bits 1000000 --jitter 4000 --wander 24000"


def test_the_optimized_build_gives_a_million_bits_their_usual_picture():
    run = checked_run(FAILING_MILLION)
    assert (run.red, run.blue) == (7441, 492865), (run.red, run.blue)
    fingerprint = hashlib.sha256(run.picture).hexdigest()
    assert fingerprint == "5084177ae18f6f4c37a43abc6acc94d3e29254c037530a57afd85ac4bf22288f", fingerprint


def test_no_edges():
    run = checked_run("--ui 100 --setup 10 --hold 10 --bits 1")
    assert (run.red, run.blue) == (0, 0)


def test_the_widest_windows_make_every_edge_red():
    run = checked_run(f"--ui 1 --setup {MOST} --hold {MOST}")
    assert run.red > 0 and run.blue == 0


def test_the_longest_unit_interval():
    run = checked_run(
        f"--ui {MOST} --setup {MOST // 4} --hold {MOST // 4} --jitter {MOST // 32} --wander {MOST // 2}"
        f" --seed {2**64 - 1}"
    )
    assert run.red > 0 and run.blue > 0


def test_the_slips_band_is_clear_of_the_masks_label():
    """The shortest unit intervals put the clock edge, and so its label, off center."""
    for mask in ["--ui 1 --setup 0 --hold 0", "--ui 3 --setup 0 --hold 0", "--ui 100 --setup 70 --hold 5"]:
        assert "\nSlips: " in checked_run(f"{mask} --jitter 50").report


def test_the_masks_label_is_whole_at_the_plots_left_side():
    run = checked_run("--ui 1 --setup 0 --hold 0 --bits 20")
    assert run.report == (
        "Violations: 11 of 11 edges\nWorst margin: 0 fs, exactly on the mask (bit 2, folded to 0 fs)\n"
    )
    assert (run.red, run.blue) == (11, 0)


def test_tracking_many_edges_or_none_or_one_or_no_noise():
    link = "--ui 100000 --setup 20000 --hold 20000"
    assert "Slips" not in checked_run(f"{link} --bits 1000000 --jitter 3000 --wander 9000", track=133).report
    assert "of 0 edges" in checked_run(f"{link} --bits 1 --wander 30", track=MOST).report
    assert "of 1 edge" in checked_run(f"{link} --bits 2 --jitter 200 --seed 25", track=1).report
    assert "offset 0 to 0 fs" in checked_run(link, track=8).report


def test_tracking_with_slips_in_the_shortest_unit_intervals():
    for unit_interval in [1, 2, 3]:
        assert "Slips" in checked_run(f"--ui {unit_interval} --setup 0 --hold 0 --jitter 50", track=2).report


def test_every_length_of_number_fits_the_second_plots_scale_and_the_tracking_line():
    for digits in range(19):
        checked_run(f"--ui {10**digits} --setup 0 --hold 0 --bits 300 --wander {8 * 10**digits}", track=2)


def test_a_clock_that_drifts_further_than_64_bits_hold_is_not_refused():
    run = checked_run(
        f"--ui {MOST} --setup {MOST} --hold {MOST} --bits 100000 --jitter {MOST // 8}"
        f" --wander {MOST // 2} --wander-period 2 --seed {2**64 - 1}",
        track=1,
    )
    tracking_line = run.report.splitlines()[-1]
    assert max(int(number) for number in re.findall(r"\d+", tracking_line)) > 2**64, run.report


def test_thinning_a_million_bits_that_pass():
    run = checked_run(f"{TEN_GIGABITS} --bits 1000000 --jitter 2000 --wander 10000 --seed 1", thin=2000)
    assert (run.red, run.blue) == (0, 2001)


def test_thinning_a_million_bits_that_fail_keeps_every_red_edge():
    run = checked_run(FAILING_MILLION, thin=2000)
    assert run.red == 7441 and 0 < run.blue < 2000


def test_thinning_with_and_without_each_line_that_moves_the_rest_of_the_picture():
    for (jitter, has_slips), track in itertools.product([(2000, False), (30000, True)], [None, 8]):
        run = checked_run(f"{TEN_GIGABITS} --jitter {jitter}", track=track, thin=100)
        assert ("Slips" in run.report) == has_slips


def test_no_text_overlaps_or_is_cut_off_whatever_the_options():
    """Tries each place of the clock edge, the shortest and longest numbers, and every mix of lines."""
    mixes_with_a_showing_line = set()
    for unit_interval, window, noise, track, thin in itertools.product(
        [1, 2, 3, 5, 100_000, MOST],
        [0, MOST // 4, MOST],
        [
            "--bits 1",
            "--bits 100",
            f"--bits 100 --jitter {MOST // 8} --wander {MOST // 2} --wander-period {MOST} --seed {2**64 - 1}",
        ],
        [None, 1, MOST],
        [None, 1],
    ):
        run = Run(f"--ui {unit_interval} --setup {window} --hold {window} {noise}", track, thin)
        lengthen_counts(run.root)
        check_layout(run)
        if b">Showing " in run.picture:
            mixes_with_a_showing_line.add((b" blue<" in run.picture, b">Slips: " in run.picture, track is None))
    assert len(mixes_with_a_showing_line) >= 6, mixes_with_a_showing_line


class Run:
    """Runs the program once, and holds its report and picture, with the counts that each gives."""

    def __init__(self, options, track=None, thin=None):
        self.arguments = options
        if track is not None:
            self.arguments += f" --track {track}"
        if thin is not None:
            self.arguments += f" --thin {thin}"

        command = [os.environ["PROGRAM"], "-o", "eye.svg", *self.arguments.split()]
        self.report = subprocess.run(command, check=True, stdout=subprocess.PIPE, text=True).stdout
        with open("eye.svg", "rb") as saved:
            self.picture = saved.read()

        counts = re.match(r"Violations: (\d+) of (\d+) edge", self.report)
        self.violations, self.edges = map(int, counts.groups())

    # A million edges are slow to parse, and a run that's only compared with another doesn't need it.
    @functools.cached_property
    def root(self):
        return ElementTree.fromstring(self.picture)

    @property
    def red(self):
        return self.count_edges(RED)

    @property
    def blue(self):
        return self.count_edges(BLUE)

    def count_edges(self, color):
        [group] = [group for group in self.root.iter(SVG + "g") if group.get("stroke") == color]
        return len(group)


def checked_run(options, track=None, thin=None):
    """Returns a run that has passed every check. If it's thinned, it has to leave an edge out."""
    run = Run(options, track, thin)
    again = Run(options, track, thin)
    assert (again.report, again.picture) == (run.report, run.picture), f"{run.arguments}: a second run differs"

    check_heading(run)
    check_layout(run)
    check_red_edges(run)
    if track is not None:
        check_plot_sizes(run)
    if thin is None:
        assert run.red + run.blue == run.edges, f"{run.arguments}: {run.blue} blue: {run.report}"
    else:
        assert run.report == Run(options, track).report, f"{run.arguments}: thinning changed the report"
        check_showing_line(run, thin)
    return run


def check_heading(run):
    """The report's lines are in order above the plot, and a slip's band has a row to itself."""
    root, report = run.root, run.report
    texts = root.findall(SVG + "text")
    assert [text.text for text in texts] == report.splitlines(), report

    _, *bands = root.findall(SVG + "rect")
    assert len(bands) == report.count("\nSlips: "), report
    for band in bands:
        top = float(band.get("y"))
        bottom = top + float(band.get("height"))
        label = next(text for text in root.iter(SVG + "text") if "clock edge" in text.text)
        label_y = float(root.find(SVG + "svg").get("y")) + float(label.get("y"))

        # Text reaches up to 13 above its baseline, and 4 below.
        assert float(texts[1].get("y")) + 4 <= top and bottom <= label_y - 13
        assert top + 13 <= float(texts[2].get("y")) <= bottom - 4
        assert band.get("fill") != texts[2].get("fill")


def check_layout(run):
    """No text overlaps or is cut off."""
    root, arguments = run.root, run.arguments
    boxes = list(text_boxes(root))
    width, height = float(root.get("width")), float(root.get("height"))
    for text, left, top, right, bottom in boxes:
        assert 0 <= left and right <= width and 0 <= top and bottom <= height, f"{arguments}: {text}"
    for a, b in itertools.combinations(boxes, 2):
        is_apart = a[3] <= b[1] or b[3] <= a[1] or a[4] <= b[2] or b[4] <= a[2]
        assert is_apart, f"{arguments}: {a} overlaps {b}"


def check_red_edges(run):
    """There's a red edge for each violation, and nothing else is red."""
    assert run.red == run.violations, f"{run.arguments}: {run.red} red: {run.report}"
    assert run.picture.count(RED.encode()) == 1, f"{run.arguments}: something else is red"


def check_plot_sizes(run):
    """The second plot takes no room from the eye, and adds under 60 kB."""
    eye = run.root.find(SVG + "svg")
    assert (eye.get("width"), eye.get("height")) == ("800", "400")

    _, plot = run.picture.split(b'<g id="shift-plot"')
    assert len(plot) < 60_000, f"{run.arguments}: the plot takes {len(plot)} bytes"


def check_showing_line(run, thin):
    """It counts the edges that are drawn, and is in the row under the settings."""
    expected = f"Showing {run.red + run.blue} of {run.edges} edges (thin {thin})"
    if run.violations:
        expected += f": {run.red} of {run.violations} red, {run.blue} of {run.edges - run.violations} blue"

    boxes = list(text_boxes(run.root))
    at = [text for text, *_ in boxes].index(expected)
    _, left, top, _, _ = boxes[at]
    above, above_left, _, _, above_bottom = boxes[at - 1]
    assert above.startswith(("jitter ", "track ")), f"{run.arguments}: {above}"
    assert left == above_left and 0 < top - above_bottom < 10, run.arguments


def text_width(text):
    """In font sizes. It's a little more than in DejaVu Sans, which is a wide font."""
    widths = {" ,.:'·ijl": 0.34, "()-‹›frt": 0.42, "mw%MW": 1.0, "ABCEPRSTV": 0.7}
    return sum(next((widths[some] for some in widths if char in some), 0.64) for char in text)


def text_boxes(element, x=0.0, y=0.0, size=14.0):
    """Yields each text, with its left, top, right and bottom in the whole picture."""
    size = float(element.get("font-size", size))
    if element.tag == SVG + "text":
        width = size * text_width(element.text) * (1.15 if element.get("font-weight") else 1)
        anchor = {"start": 0, "middle": 0.5, "end": 1}[element.get("text-anchor", "start")]
        left = x + float(element.get("x", 0)) - anchor * width
        baseline = y + float(element.get("y")) + float(element.get("dy", 0))
        yield element.text, left, baseline - 0.93 * size, left + width, baseline + 0.24 * size

    right, down = map(float, re.findall(r"\d+", element.get("transform", "0 0")))
    for child in element:
        yield from text_boxes(child, x + right, y + down, size)


def lengthen_counts(root):
    """Gives each count of edges or bits as many digits as it can have in the longest run."""
    for text in root.iter(SVG + "text"):
        if text.text.startswith(("Violations", "Worst", "Slips", "Showing")):
            text.text = re.sub(r"\b\d+\b(?! fs)", "99999999", text.text)
        text.text = re.sub(r"· bits \d+", "· bits 100000000", text.text)


if __name__ == "__main__":
    for name, test in list(globals().items()):
        if name.startswith("test_"):
            test()
