#!/usr/bin/env python3
"""Runs the built program on real families that fork or run commands. slow/ has the larger ones."""
import json
import shlex

from harness import MIB, example, in_all, peaks, row, watch


def census(options):
    with example("forking.py", *options.split()) as pid:
        return watch(pid, "--for", "500ms", "--warm-up", "0s")


def check(report, least, most, inherited):
    assert [least <= peak <= most for peak in peaks(report)] == [True] * 4
    assert inherited * MIB <= row(report, "pages shared since a fork")[0] <= (inherited + 20) * MIB


report = census("--detach")
check(report, 100, 115, inherited=0)
assert in_all(report) <= 20
check(census("--detach --parent-mib 500"), 100, 115, inherited=500)
check(census("--detach --parent-mib 500 --release"), 100, 115, inherited=500)
check(census("--mib 10 --parent-mib 500 --release"), 10, 15, inherited=500)
check(census("--detach --parent-mib 500 --rewrite 50"), 150, 175, inherited=500)


# Whether jobs and commands pass for growth depends on timing, so these go by the saved samples.
def samples_of(options):
    with example("forking.py", *shlex.split(options)) as pid:
        watch(pid, "--warm-up", "0s", "--save", "samples.json", expected_code=None)
    with open("samples.json") as saved:
        return json.load(saved)["samples"]


def readings(samples):
    return [worker["private_kib"] for sample in samples for worker in sample["workers"]]


assert min(readings(samples_of("--workers 2 --jobs 2"))) >= 100 * MIB

for options in ["--run true", "--run true --workers 1", "--run 'sleep 0.05' --workers 2"]:
    samples = samples_of("--parent-mib 500 " + options)
    assert all(100 * MIB <= reading <= 110 * MIB for reading in readings(samples))
    assert all(500 * MIB <= sample["shared"]["inherited_kib"] <= 520 * MIB for sample in samples)
