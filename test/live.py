#!/usr/bin/env python3
"""Runs the built program, $PROGRAM, on real families whose memory is known."""
import os
import re

from harness import MIB, census, family, in_all, peaks, room, row, watch

# Each worker is resident for over 220 MiB, but adds 20 MiB and what the interpreter writes.
report = census("steady", "--save", "steady.json")
assert "4 running workers" in report
assert 20 * MIB <= row(report, "What each worker adds")[1] <= 24 * MIB
assert 200 * MIB <= row(report, "pages shared since a fork")[1] <= 220 * MIB
assert room("replay", "steady.json", "--budget", "2G") == report

report = census("leaking", expected_code=3)
assert report.count("went from") == 1 and report.endswith("private memory is still climbing.\n")

# A worker pays for the 20 MiB that it shares with its helper, and not for the inherited 200 MiB.
report = census("helpers")
assert "4 running workers" in report
assert 20 * MIB <= row(report, "What each worker adds")[1] <= 26 * MIB

report = census("segment")
assert 20 * MIB <= row(report, "What each worker adds")[1] <= 24 * MIB
assert row(report, "shared memory segments") == [50 * MIB, 50 * MIB]
assert row(report, "room for those segments to fill") == [50 * MIB, 0]

# A worker adds 10 MiB and its whole 32 MiB buffer, though the parent uses that too.
kinds = [
    ("buffers", 0),
    ("early-buffers", 0),
    ("sliced-buffers", 0),
    ("headed-buffers", 32 * MIB),
    ("buffers-and-table", 64 * MIB),
]
for kind, once in kinds:
    report = census(kind, workers=6)
    assert 42 * MIB <= row(report, "What each worker adds")[1] <= 46 * MIB
    assert row(report, "the parent's private memory")[1] <= 4 * MIB
    assert row(report, "shared memory segments") == [once, once]
    assert row(report, "room for those segments to fill") == [0, 0]

report = census("filling-buffers", "--save", "filling.json", workers=6)
cautious, hopeful = row(report, "What each worker adds")
assert 46 * MIB <= cautious <= 51 * MIB and 14 * MIB <= hopeful <= 18 * MIB
assert row(report, "room for those segments to fill") == [0, 0]
assert room("replay", "filling.json", "--budget", "2G") == report

report = census("unshared-buffers", workers=6)
assert 15 * MIB <= row(report, "What each worker adds")[0] <= 20 * MIB

report = census("buffers", workers=1, expected_code=3)
assert report.endswith("one worker can't show whose its shared segments are. Watch at least two.\n")
assert "Room for" in census("steady", workers=1)


def check_services(report):
    assert 301 * MIB <= row(report, "Once: services")[1] <= 310 * MIB
    assert 40 * MIB <= row(report, "What each worker adds")[1] <= 43 * MIB
    assert "4 running workers" in report


quickly = ["--for", "500ms", "--warm-up", "0s"]
by_name = ["--service", "scheduler", "--service", "logger"]
with family("services", 4) as pid:
    report = watch(pid, *quickly, *by_name, "--save", "named.json")
    check_services(report)
    assert room("replay", "named.json", "--budget", "2G") == report
    first, second = re.findall(r"(\d+)  (?:scheduler|logger) ", report)
    check_services(watch(pid, *quickly, "--service", first, "--service", second))
    assert "6 running workers" in watch(pid, *quickly, "--save", "unnamed.json")
    check_services(room("replay", "unnamed.json", "--budget", "2G", *by_name))

kinds = [("logged-buffers", 42), ("logged-filling-buffers", 14), ("logged-sliced-buffers", 42)]
for kind, least in kinds:
    report = census(kind, *quickly, "--service", "logger", workers=6)
    cautious, hopeful = row(report, "What each worker adds")
    assert 46 * MIB <= cautious <= 51 * MIB and least * MIB <= hopeful <= (least + 4) * MIB
    assert row(report, "Once: services")[0] < 5 * MIB
    assert row(report, "the parent's private memory")[1] <= 4 * MIB
    assert row(report, "shared memory segments") == [0, 0]
    assert row(report, "room for those segments to fill") == [0, 0]

for kind, services in [("file-buffers", []), ("logged-file-buffers", ["--service", "logger"])]:
    report = census(kind, *quickly, *services, workers=6)
    assert [42 <= peak <= 46 for peak in peaks(report)] == [True] * 6
    assert in_all(report) <= 47

report = census("service-segment", *quickly, "--service", "logger", workers=2)
assert row(report, "shared memory segments") == [64 * MIB, 64 * MIB]
assert row(report, "Once: services")[0] < 5 * MIB
assert row(report, "the parent's private memory")[1] <= 4 * MIB
assert 20 * MIB <= row(report, "What each worker adds")[1] <= 24 * MIB

with family("steady", 6, "--parent-mib", "150") as pid:
    report = watch(pid, *quickly, "--workers", "80", "--save", "eighty.json", budget="1G")
line = r"\nFor 80 workers in all, allow ([\d,]+) MiB \(([\d,]+) MiB at the hopeful end\)\.\n\Z"
cautious, hopeful = [int(figure.replace(",", "")) for figure in re.search(line, report).groups()]
assert 1900 <= cautious <= 2300 and 1750 <= hopeful <= 2100
assert room("replay", "eighty.json", "--budget", "1G") == report
for end, mib in enumerate([cautious, hopeful]):
    for budget, more in [(mib, 74), (mib - 1, 73)]:
        report = room("replay", "eighty.json", "--budget", f"{budget}M")
        assert row(report, "More workers, rounded down")[end] == more

with family("threaded", 2) as pid:
    [thread] = set(os.listdir(f"/proc/{pid}/task")) - {pid}
    refusal = f"room: {thread} is a thread of process {pid}\n"
    assert watch(thread, expected_code=1, expected_error=refusal) == ""
    assert "average peak of 2 settled workers" in watch(pid)

# Here workers really do exit while they're being read.
report = census("churning", "--every", "5ms")
assert "exited before it could be read to the end" in report
assert "can't be inspected" not in report
assert "average peak of 4 settled workers" in report
assert 20 * MIB <= row(report, "What each worker adds")[1] <= 24 * MIB
