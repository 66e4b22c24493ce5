"""Starts real families, runs the built program, $PROGRAM, on them, and reads its reports."""
import contextlib
import os
import re
import subprocess
import sys

EXAMPLES = os.path.join(os.path.dirname(os.path.abspath(__file__)), "..", "examples")
MIB = 1024  # The arithmetic is in KiB.


@contextlib.contextmanager
def example(script, *options):
    command = [sys.executable, os.path.join(EXAMPLES, script), *options]
    with subprocess.Popen(command, stdout=subprocess.PIPE, text=True) as parent:
        try:
            yield parent.stdout.readline().strip()
        finally:
            parent.kill()


def family(kind, workers, *options):
    return example("family.py", kind, "--workers", str(workers), *options)


def room(*arguments, expected_code=0, expected_error=""):
    done = subprocess.run([os.environ["PROGRAM"], *arguments], capture_output=True, text=True)
    print(done.stdout[-3000:], done.stderr)
    if expected_code is None:  # The report has to agree with the code, whatever its answer is.
        expected_code = 3 if done.stdout.endswith("still climbing.\n") else 0
    assert (done.returncode, done.stderr) == (expected_code, expected_error)
    return done.stdout


def watch(pid, *options, budget="2G", **expected):
    schedule = ["--for", "2s", "--every", "100ms", "--warm-up", "1s"]
    return room("watch", pid, "--budget", budget, *schedule, *options, **expected)


def census(kind, *options, workers=4, expected_code=0):
    with family(kind, workers) as pid:
        return watch(pid, *options, expected_code=expected_code)


def row(report, title):
    """Returns the cautious and the hopeful figure on one line of the arithmetic."""
    found = re.search(re.escape(title) + r" +([\d,]+) +([\d,]+)\n", report)
    return [int(figure.replace(",", "")) for figure in found.groups()]


def peaks(report):
    """Returns each worker's peak in MiB."""
    return [float(mib) for mib in re.findall(r"([\d.]+) MiB +[\d.]+ MiB  (?!service)", report)]


def in_all(report):
    """Returns how many workers fit at the hopeful end, which is never the lower."""
    return int(re.search(r"([\d,]+) in all\.", report)[1].replace(",", ""))
