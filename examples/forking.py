#!/usr/bin/env python3
"""Runs a made-up family whose workers fork, and prints the parent's pid.

The whole family ends by itself after --seconds, or as soon as the parent is killed.
"""
import argparse
import os
import select
import shlex
import subprocess
import time

MIB = 1 << 20

parser = argparse.ArgumentParser(description=__doc__)
parser.add_argument("--workers", type=int, default=4)
parser.add_argument("--mib", type=int, default=100, help="what each worker fills for itself")
parser.add_argument("--parent-mib", type=int, default=0, help="what the parent fills first")
parser.add_argument("--release", action="store_true", help="the parent then releases its copy")
parser.add_argument("--rewrite", type=int, default=0, help="MiB of that which each worker rewrites")
parser.add_argument("--detach", action="store_true", help="each worker detaches a helper")
parser.add_argument("--jobs", type=int, default=0, help="forked jobs that each keeps running")
parser.add_argument("--job-ms", type=int, default=20)
parser.add_argument("--run", type=shlex.split, help="a command that each runs over and over")
parser.add_argument("--pause-ms", type=int, default=0, help="how long it waits between runs")
parser.add_argument("--leak", type=int, default=0, help="MiB that each worker leaks a second")
parser.add_argument("--seconds", type=float, default=120)
options = parser.parse_args()

ready_reader, ready_writer = os.pipe()
# Nothing is written to this pipe. It becomes readable when the parent ends.
life_reader, life_writer = os.pipe()


def fork(work):
    if os.fork() == 0:
        try:
            work()
        finally:
            os._exit(0)


def outlives_parent(seconds=None):
    return bool(select.select([life_reader], [], [], seconds)[0])


def work(index):
    os.close(life_writer)
    own = [b"x" * (options.mib * MIB)]
    for at in range(index * options.rewrite * MIB, (index + 1) * options.rewrite * MIB, 4096):
        inherited[at] = 1
    if options.detach:
        fork(lambda: fork(outlives_parent))
        os.wait()
    os.write(ready_writer, b".")

    began, running = time.monotonic(), 0
    pause = options.pause_ms / 1000 if options.jobs or options.run else 0.1
    while not outlives_parent(pause):
        if len(own) <= (time.monotonic() - began) * options.leak:
            own.append(b"x" * MIB)
        if options.run:
            subprocess.run(options.run, stdout=subprocess.DEVNULL)  # By vfork and exec.
        if options.jobs:
            fork(lambda: time.sleep(options.job_ms / 1000))
            running += 1
            if running == options.jobs:
                os.wait()
                running -= 1


inherited = bytearray(b"x") * (options.parent_mib * MIB)
for index in range(options.workers):
    fork(lambda: work(index))
if options.release:
    del inherited
for _ in range(options.workers):
    os.read(ready_reader, 1)
print(os.getpid(), flush=True)
time.sleep(options.seconds)
