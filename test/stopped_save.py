#!/usr/bin/env python3
"""Stops the built program while it saves, and checks what README.md says of the file that's left."""
import os
import pathlib
import re
import signal
import subprocess
import time

readme = (pathlib.Path(__file__).parent.parent / "README.md").read_text()
command = [os.environ["PROGRAM"], *"-o eye.svg --ui 100 --setup 10 --hold 10".split()]
picture = pathlib.Path("eye.svg")


def save():
    subprocess.run(command, check=True, stdout=subprocess.DEVNULL)


def remove_by_hand():
    [removal] = re.findall(r"^    \$ (rm .*)$", readme, re.MULTILINE)
    subprocess.run(removal, shell=True, check=True)


def stop_while_saving(how):
    """Returns the name of the file that's left."""
    with subprocess.Popen([*command, "--bits", "10000000"]) as run:
        while len(os.listdir()) == 1:
            assert run.poll() is None, "the run ended before it was seen to save"
            time.sleep(0.001)
        run.send_signal(how)
    assert run.returncode == -how
    [left] = set(os.listdir()) - {picture.name}
    return left


# A script that's run in the background would otherwise hand on a Ctrl-C that's ignored.
signal.signal(signal.SIGINT, signal.default_int_handler)

save()
old_picture = picture.read_bytes()
for how, be_rid_of_it in [(signal.SIGINT, remove_by_hand), (signal.SIGKILL, save)]:
    left = stop_while_saving(how)
    assert picture.read_bytes() == old_picture

    assert re.fullmatch(r"\.eye\.svg\.[0-9a-f]{16}\.saving~", left), left
    assert re.search(r"`\.eye\.svg\.[0-9a-f]{16}\.saving~`", readme), f"README.md doesn't name {left}"

    be_rid_of_it()
    assert os.listdir() == [picture.name]
