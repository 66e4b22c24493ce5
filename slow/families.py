#!/usr/bin/env python3
"""Runs the built program, $PROGRAM, on real families that take minutes, or several GiB.

Run it in an empty folder.
"""
import contextlib
import os
import re
import shlex
import signal
import subprocess
import sys
import time

sys.path.append(os.path.join(os.path.dirname(os.path.abspath(__file__)), "..", "test"))
from harness import MIB, example, in_all, peaks, room, row, watch


@contextlib.contextmanager
def four_of(command, *arguments):
    """Starts a shell with four workers, which each run the command in a shell of their own."""
    script = 'for _ in 1 2 3 4; do sh -c "$0" "$@" & done; wait'
    with subprocess.Popen(["sh", "-c", script, command, *arguments], process_group=0) as parent:
        try:
            yield str(parent.pid)
        finally:
            os.killpg(parent.pid, signal.SIGKILL)


def watch_jobs(options, expected_code):
    with example("forking.py", *options.split()) as pid:
        schedule = ["--for", "15s", "--every", "500ms"]
        return watch(pid, *schedule, budget="8G", expected_code=expected_code)


report = watch_jobs("--workers 8 --mib 500 --jobs 4", expected_code=None)
assert [peak >= 500 for peak in peaks(report)] == [True] * 8
assert "Room for" not in report or in_all(report) <= 16

watch_jobs("--workers 2 --jobs 2 --leak 1", expected_code=3)

reports = [watch_jobs("--jobs 2 --job-ms 100", expected_code=None) for _ in range(15)]
assert sum("Room for" in report for report in reports) >= 8
for low in re.findall(r"went from ([\d,]+) KiB", "".join(reports)):
    assert int(low.replace(",", "")) >= 100 * MIB


def watch_large_parent(options, expected_code=None):
    with example("forking.py", "--parent-mib", "500", *shlex.split(options)) as pid:
        schedule = ["--for", "9s", "--every", "300ms"]
        return watch(pid, *schedule, expected_code=expected_code)


for count, options in [
    (4, "--run 'git --version'"),
    (4, "--run 'sleep 0.05'"),
    (2, "--run 'sleep 0.05'"),
    (4, """--run "sh -c 'ls / | wc -l'" --pause-ms 50"""),
]:
    reports = [watch_large_parent(f"--workers {count} {options}") for _ in range(5)]
    for report in reports:
        assert [100 <= peak <= 110 for peak in peaks(report)] == [True] * count
    answered = [report for report in reports if "13 to 14 in all" in report]
    assert len(answered) >= 4
    for report in answered:
        assert 500 * MIB <= row(report, "pages shared since a fork")[0] <= 520 * MIB

report = watch_large_parent("--run 'git --version' --leak 1", expected_code=3)
assert report.count("MiB  still climbing") == 4

for forks in ["--detach", "--jobs 1"]:
    report = watch_large_parent("--rewrite 50 " + forks)
    assert [peak >= 150 for peak in peaks(report)] == [True] * 4

app = "import time; time.sleep(15); cache = b'x' * (200 << 20); time.sleep(10)"
with four_of('while :; do python3 -c "$0"; done', app) as pid:
    time.sleep(17)
    assert "8 to 9 in all" in watch(pid, "--for", "5s", "--warm-up", "16s")
    time.sleep(5)
    report = watch(pid, "--for", "10s", "--warm-up", "20s", "--save", "new.json", expected_code=3)
    assert report.count("not warmed up, so not averaged") == 4
    assert room("replay", "new.json", "--budget", "2G", expected_code=3) == report

with four_of('sleep 6; exec python3 -c "$0"', app) as pid:
    time.sleep(5)
    report = watch(pid, "--for", "5s", "--every", "500ms", "--warm-up", "5s", expected_code=3)
    assert report.count("not warmed up, so not averaged") == 4

runner = "import subprocess\nheap = b'x' * (100 << 20)\nwhile True: subprocess.run(['sleep', '1'])"
with four_of('exec python3 -c "$0"', runner) as pid:
    time.sleep(4)
    report = watch(pid, "--for", "10s", "--every", "2s", "--warm-up", "3s")
    assert "average peak of 4 settled workers" in report
