#!/usr/bin/env python3
"""Runs a made-up family of workers to take a census of, and prints the parent's pid.

The parent holds 200 MiB that its workers inherit, and each worker adds 20 MiB of its own.
In the families with buffers, those are 150 MiB and 10 MiB, and in "services" 150 MiB and 40 MiB.
The whole family ends by itself after --seconds, or as soon as the parent is killed.
"""
import argparse
import mmap
import os
import signal
import tempfile
import threading
import time

MIB = 1 << 20
KINDS = {
    "steady": "the workers stay as they are",
    "leaking": "one worker grows by 2 MiB a second",
    "helpers": "each worker forks a helper, which makes its 20 MiB look shared",
    "threaded": "the parent has a second thread",
    "segment": "one worker fills half of a 100 MiB segment that they all map",
    "churning": "short-lived workers keep coming and going beside the others",
    "buffers": "each worker has a full 32 MiB segment that only it and the parent map",
    "early-buffers": "the parent makes all those buffers first, so every worker maps them all",
    "sliced-buffers": "the buffers are slices of one segment, which the parent maps one by one",
    "headed-buffers": "the same, and every worker also maps one more slice as a common header",
    "filling-buffers": "as with buffers, but each worker has filled only 4 MiB of its own",
    "unshared-buffers": "the same, but the parent maps none of them",
    "buffers-and-table": "beside its buffer, every worker reads one 64 MiB segment",
    "file-buffers": "each worker writes an ordinary 32 MiB file, which the parent maps to read",
    "services": "a scheduler with 300 MiB and a logger with 1 MiB run beside workers with 40 MiB",
    "service-segment": "a logger shares a full 64 MiB segment with the parent alone",
    "logged-buffers": "a logger reads each worker's full buffer, and the parent maps none",
    "logged-filling-buffers": "the same, but only 4 MiB of each is filled",
    "logged-file-buffers": "the buffers are ordinary files, which the logger maps to read",
    "logged-sliced-buffers": "full buffers are slices of a segment that logger and parent map whole",
}


def filled(size, flags=mmap.MAP_PRIVATE):
    memory = mmap.mmap(-1, size, flags=flags)
    touch(memory, size)
    return memory


def slices(count, size, segment=None):
    segment = segment or os.memfd_create("buffers")
    os.ftruncate(segment, count * size)
    views = [mmap.mmap(segment, size, offset=index * size) for index in range(count)]
    for view in views:
        touch(view, size)
    return views


def touch(memory, size):
    for at in range(0, size, mmap.PAGESIZE):
        memory[at] = 1


def read_all(memory):
    memory.find(b"not there")


def set_name(name):
    with open("/proc/self/comm", "w") as comm:
        comm.write(name)


def fork(work):
    if os.fork() == 0:
        try:
            work()
        finally:
            os._exit(0)


def main():
    parser = argparse.ArgumentParser(description=__doc__)
    parser.add_argument("kind", choices=KINDS, help="; ".join(f"{k}: {v}" for k, v in KINDS.items()))
    parser.add_argument("--workers", type=int, default=4)
    parser.add_argument("--parent-mib", type=int, help="what the parent holds, in place of the kind's")
    parser.add_argument("--seconds", type=float, default=120)
    options = parser.parse_args()

    deadline = time.monotonic() + options.seconds
    has_buffers = "buffers" in options.kind
    has_files = "file-buffers" in options.kind
    is_filling = options.kind in ("filling-buffers", "unshared-buffers", "logged-filling-buffers")
    inherited_mib, own_mib = (150, 10) if has_buffers else (200, 20)
    services = {"logger": 1} if options.kind.startswith(("logged", "service")) else {}
    if options.kind == "services":
        inherited_mib, own_mib, services["scheduler"] = 150, 40, 300
    inherited = filled((options.parent_mib or inherited_mib) * MIB)
    hosted = filled(64 * MIB, mmap.MAP_SHARED) if options.kind == "service-segment" else None
    table = filled(64 * MIB, mmap.MAP_SHARED) if options.kind == "buffers-and-table" else None
    if options.kind == "sliced-buffers":
        buffers = slices(options.workers, 32 * MIB)
    elif options.kind == "logged-sliced-buffers":
        arena = os.memfd_create("buffers")
        buffers = slices(options.workers, 32 * MIB, arena)
        hosted = mmap.mmap(arena, 0)
        touch(hosted, len(hosted))
    elif has_files:
        files = [tempfile.TemporaryFile(dir=".") for _ in range(options.workers)]
        for file in files:
            file.truncate(32 * MIB)
        buffers = [mmap.mmap(file.fileno(), 0, prot=mmap.PROT_READ) for file in files]
        for buffer in buffers:
            read_all(buffer)
    elif is_filling:
        buffers = [mmap.mmap(-1, 32 * MIB) for _ in range(options.workers)]
    elif options.kind == "headed-buffers":
        table, *buffers = slices(options.workers + 1, 32 * MIB)
    else:
        buffers = [filled(32 * MIB, mmap.MAP_SHARED) for _ in range(options.workers) if has_buffers]
    segment = mmap.mmap(-1, 100 * MIB) if options.kind == "segment" else None
    ready_reader, ready_writer = os.pipe()
    # Nothing is written to this pipe. Reading it ends when the parent does.
    life_reader, life_writer = os.pipe()

    def serve(name):
        os.close(life_writer)
        set_name(name)
        own = filled(services[name] * MIB)
        if hosted is not None:
            for buffer in buffers:
                buffer.close()
        for view in buffers if hosted is None else [hosted]:
            if has_files:
                read_all(view)
            else:
                touch(view, 4 * MIB if is_filling else len(view))
        os.write(ready_writer, b".")
        os.read(life_reader, 1)
        own.close()

    def work(index):
        os.close(life_writer)
        if services:
            set_name("web")
        if hosted is not None:
            hosted.close()
        own = [filled(own_mib * MIB)]
        if has_files:
            buffers[index].close()
            buffers[index] = mmap.mmap(files[index].fileno(), 0)
        for owner, buffer in enumerate(buffers):
            if owner == index:
                touch(buffer, 4 * MIB if is_filling else len(buffer))
            elif options.kind != "early-buffers":
                buffer.close()
        if table is not None:
            read_all(table)
        if options.kind == "segment" and index == 0:
            touch(segment, 50 * MIB)
        if options.kind == "helpers":
            fork(lambda: os.read(life_reader, 1))
        os.write(ready_writer, b".")
        parent = os.getppid()
        while options.kind == "leaking" and index == 0 and os.getppid() == parent:
            own.append(filled(MIB // 4))
            time.sleep(0.125)
        os.read(life_reader, 1)

    for index in range(options.workers):
        fork(lambda: work(index))
    for name in services:
        fork(lambda: serve(name))
    for _ in range(options.workers + len(services)):
        os.read(ready_reader, 1)
    if options.kind.startswith(("unshared", "logged")):
        for buffer in buffers:
            buffer.close()
    if options.kind == "threaded":
        threading.Thread(target=time.sleep, args=[options.seconds], daemon=True).start()
    print(os.getpid(), flush=True)

    signal.signal(signal.SIGCHLD, signal.SIG_IGN)
    while time.monotonic() < deadline:
        if options.kind == "churning":
            fork(lambda: time.sleep(0.005))
        time.sleep(0.002 if options.kind == "churning" else 0.2)
    inherited.close()


main()
