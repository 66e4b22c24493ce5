#!/usr/bin/env python3
"""Runs the built program on real families whose workers fork. slow/ has the larger ones."""
import json

from harness import MIB, example, in_all, peaks, row, watch


def census(options):
    with example("forking.py", *options.split()) as pid:
        return watch(pid, "--for", "500ms", "--warm-up", "0s")


def check(report, least, most, inherited):
    assert [least <= peak <= most for peak in peaks(report)] == [True] * 4
    assert inherited * MIB <= row(report, "pages shared since a fork")[0] <= (inherited + 20) * MIB


report = census("--detach")
check(report, 100, 115, inherited=0)
assert in_all(report) <= 20
check(census("--detach --parent-mib 500"), 100, 115, inherited=500)
check(census("--detach --parent-mib 500 --release"), 100, 115, inherited=500)
check(census("--mib 10 --parent-mib 500 --release"), 10, 15, inherited=500)

# Whether such jobs pass for growth depends on timing, but every reading has to have the heap.
with example("forking.py", "--workers", "2", "--jobs", "2") as pid:
    watch(pid, "--save", "jobs.json", expected_code=None)
with open("jobs.json") as saved:
    samples = json.load(saved)["samples"]
assert min(worker["private_kib"] for sample in samples for worker in sample["workers"]) >= 100 * MIB
