#!/usr/bin/env python3
"""Runs a made-up family of workers to take a census of, and prints the parent's pid.

The parent holds 200 MiB that its workers inherit, and each worker adds 20 MiB of its own.
In the families with buffers, those are 150 MiB and 10 MiB, and in "services" 150 MiB and 40 MiB.
The whole family ends by itself after --seconds, or as soon as the parent is killed.
"""
import argparse
import mmap
import os
import signal
import tempfile
import threading
import time

MIB = 1 << 20
KINDS = {}


def kind(build):
    """Makes a function one of the kinds. It runs in the parent, and its docstring is its help."""
    KINDS[build.__name__.replace("_", "-")] = build
    return build


# Families with no buffers


@kind
def steady(family):
    """The workers stay as they are."""
    family.inherit(200)
    family.start_workers(heap_mib=20)
    family.run()


@kind
def leaking(family):
    """One worker grows by 2 MiB a second."""

    def leak(index):
        parent, leaked = os.getppid(), []
        while index == 0 and os.getppid() == parent:
            leaked.append(heap(MIB // 4))
            time.sleep(0.125)

    family.inherit(200)
    family.start_workers(heap_mib=20, once_ready=leak)
    family.run()


@kind
def helpers(family):
    """Each worker forks a helper, which makes its 20 MiB look shared."""
    family.inherit(200)
    family.start_workers(heap_mib=20, set_up=lambda _: fork(family.wait_for_end))
    family.run()


@kind
def threaded(family):
    """The parent has a second thread."""
    family.inherit(200)
    family.start_workers(heap_mib=20)
    threading.Thread(target=time.sleep, args=[family.seconds], daemon=True).start()
    family.run()


@kind
def segment(family):
    """One worker fills half of a 100 MiB segment that they all map."""
    family.inherit(200)
    common = empty_segment(100)

    def set_up(index):
        if index == 0:
            touch(common, 50 * MIB)

    family.start_workers(heap_mib=20, set_up=set_up)
    family.run()


@kind
def churning(family):
    """Short-lived workers keep coming and going beside the others."""
    family.inherit(200)
    family.start_workers(heap_mib=20)
    family.run(repeat=lambda: fork(lambda: time.sleep(0.005)), pause=0.002)


# Families whose workers each have a buffer


@kind
def buffers(family):
    """Each worker has a full 32 MiB segment that only it and the parent map."""
    family.inherit(150)
    views = [full_segment(32) for _ in range(family.workers)]
    family.start_workers(heap_mib=10, set_up=lambda index: touch(keep_only(views, index)))
    family.run()


@kind
def early_buffers(family):
    """Each worker uses one full buffer, but keeps its maps of all the others."""
    family.inherit(150)
    views = [full_segment(32) for _ in range(family.workers)]
    family.start_workers(heap_mib=10, set_up=lambda index: touch(views[index]))
    family.run()


@kind
def sliced_buffers(family):
    """The buffers are slices of one segment, which the parent maps one by one."""
    family.inherit(150)
    views = full_slices(os.memfd_create("buffers"), family.workers, 32)
    family.start_workers(heap_mib=10, set_up=lambda index: touch(keep_only(views, index)))
    family.run()


@kind
def headed_buffers(family):
    """The buffers are slices, and every worker also reads one more slice as a common header."""
    family.inherit(150)
    header, *views = full_slices(os.memfd_create("buffers"), family.workers + 1, 32)

    def set_up(index):
        touch(keep_only(views, index))
        read_all(header)

    family.start_workers(heap_mib=10, set_up=set_up)
    family.run()


@kind
def filling_buffers(family):
    """Each worker has filled only 4 MiB of the 32 MiB buffer that it shares with the parent."""
    family.inherit(150)
    views = [empty_segment(32) for _ in range(family.workers)]
    family.start_workers(heap_mib=10, set_up=lambda index: touch(keep_only(views, index), 4 * MIB))
    family.run()


@kind
def unshared_buffers(family):
    """Each worker has filled 4 MiB of a 32 MiB buffer that the parent doesn't map."""
    family.inherit(150)
    views = [empty_segment(32) for _ in range(family.workers)]
    family.start_workers(heap_mib=10, set_up=lambda index: touch(keep_only(views, index), 4 * MIB))
    close_all(views)
    family.run()


@kind
def buffers_and_table(family):
    """Beside its buffer, every worker reads one 64 MiB segment."""
    family.inherit(150)
    table = full_segment(64)
    views = [full_segment(32) for _ in range(family.workers)]

    def set_up(index):
        touch(keep_only(views, index))
        read_all(table)

    family.start_workers(heap_mib=10, set_up=set_up)
    family.run()


@kind
def file_buffers(family):
    """Each worker writes an ordinary 32 MiB file, which the parent maps to read."""
    family.inherit(150)
    files, views = files_to_read(family.workers, 32)
    family.start_workers(heap_mib=10, set_up=lambda index: write_own_file(files, views, index))
    family.run()


# Families with services, whose workers are called "web"


@kind
def services(family):
    """A scheduler with 300 MiB and a logger with 1 MiB run beside workers with 40 MiB."""
    family.inherit(150)
    family.start_workers(heap_mib=40, name="web")
    family.start_service("logger", heap_mib=1)
    family.start_service("scheduler", heap_mib=300)
    family.run()


@kind
def service_segment(family):
    """A logger shares a full 64 MiB segment with the parent alone."""
    family.inherit(200)
    log = full_segment(64)
    family.start_workers(heap_mib=20, name="web", set_up=lambda _: log.close())
    family.start_service("logger", heap_mib=1, set_up=lambda: touch(log))
    family.run()


@kind
def logged_buffers(family):
    """A logger uses each worker's full buffer, and the parent maps none."""
    family.inherit(150)
    views = [full_segment(32) for _ in range(family.workers)]

    def set_up_worker(index):
        touch(keep_only(views, index))

    def set_up_logger():
        for view in views:
            touch(view)

    family.start_workers(heap_mib=10, name="web", set_up=set_up_worker)
    family.start_service("logger", heap_mib=1, set_up=set_up_logger)
    close_all(views)
    family.run()


@kind
def logged_filling_buffers(family):
    """A logger uses each worker's buffer, of which only 4 MiB is filled."""
    family.inherit(150)
    views = [empty_segment(32) for _ in range(family.workers)]

    def set_up_worker(index):
        touch(keep_only(views, index), 4 * MIB)

    def set_up_logger():
        for view in views:
            touch(view, 4 * MIB)

    family.start_workers(heap_mib=10, name="web", set_up=set_up_worker)
    family.start_service("logger", heap_mib=1, set_up=set_up_logger)
    close_all(views)
    family.run()


@kind
def logged_file_buffers(family):
    """The buffers are ordinary files, which the logger maps to read."""
    family.inherit(150)
    files, views = files_to_read(family.workers, 32)

    def set_up_worker(index):
        write_own_file(files, views, index)

    def set_up_logger():
        for view in views:
            read_all(view)

    family.start_workers(heap_mib=10, name="web", set_up=set_up_worker)
    family.start_service("logger", heap_mib=1, set_up=set_up_logger)
    close_all(views)
    family.run()


@kind
def logged_sliced_buffers(family):
    """Full buffers are slices of a segment that the logger and the parent map whole."""
    family.inherit(150)
    arena = os.memfd_create("buffers")
    views = full_slices(arena, family.workers, 32)
    whole = touch(mmap.mmap(arena, 0))

    def set_up_worker(index):
        whole.close()
        touch(keep_only(views, index))

    def set_up_logger():
        close_all(views)
        touch(whole)

    family.start_workers(heap_mib=10, name="web", set_up=set_up_worker)
    family.start_service("logger", heap_mib=1, set_up=set_up_logger)
    close_all(views)
    family.run()


# Memory. Python unmaps a map once nothing refers to it, so each has to be kept in a variable.


def heap(size):
    return touch(mmap.mmap(-1, size, flags=mmap.MAP_PRIVATE))


def empty_segment(mib):
    return mmap.mmap(-1, mib * MIB, flags=mmap.MAP_SHARED)


def full_segment(mib):
    return touch(empty_segment(mib))


def full_slices(memfd, count, mib):
    size = mib * MIB
    os.ftruncate(memfd, count * size)
    return [touch(mmap.mmap(memfd, size, offset=index * size)) for index in range(count)]


def files_to_read(count, mib):
    """Returns new files in the current folder, and a read-only map of each."""
    files = [tempfile.TemporaryFile(dir=".") for _ in range(count)]
    for file in files:
        file.truncate(mib * MIB)
    return files, [read_all(mmap.mmap(file.fileno(), 0, prot=mmap.PROT_READ)) for file in files]


def write_own_file(files, views, index):
    """Fills one of the files through a writable map, and unmaps the rest."""
    views[index].close()
    views[index] = mmap.mmap(files[index].fileno(), 0)
    touch(keep_only(views, index))


def keep_only(views, index):
    close_all(views[:index] + views[index + 1 :])
    return views[index]


def close_all(views):
    for view in views:
        view.close()


def touch(memory, size=None):
    """Writes to each page of the first `size` bytes, or of all of them."""
    for at in range(0, size or len(memory), mmap.PAGESIZE):
        memory[at] = 1
    return memory


def read_all(memory):
    memory.find(b"not there")
    return memory


# Processes


def do_nothing(*_):
    pass


def fork(work):
    if os.fork() == 0:
        try:
            work()
        finally:
            os._exit(0)


class Family:
    def __init__(self, options):
        self.workers = options.workers
        self.seconds = options.seconds
        self.parent_mib = options.parent_mib
        self.deadline = time.monotonic() + options.seconds
        self.child_count = 0
        self.ready_reader, self.ready_writer = os.pipe()
        # Nothing is written to this pipe. Reading it ends when the parent does.
        self.life_reader, self.life_writer = os.pipe()

    def inherit(self, mib):
        """Fills the parent's heap, for its children to inherit. --parent-mib overrides the size."""
        self.inherited = heap((self.parent_mib or mib) * MIB)

    def start_workers(self, heap_mib, name=None, set_up=do_nothing, once_ready=do_nothing):
        """Each worker fills a heap of its own, and then calls both functions with its index."""
        for index in range(self.workers):
            self.start_child(name, heap_mib, lambda: set_up(index), lambda: once_ready(index))

    def start_service(self, name, heap_mib, set_up=do_nothing):
        self.start_child(name, heap_mib, set_up, do_nothing)

    def start_child(self, name, heap_mib, set_up, once_ready):
        def live():
            os.close(self.life_writer)
            if name:
                with open("/proc/self/comm", "w") as comm:
                    comm.write(name)
            with heap(heap_mib * MIB):
                set_up()
                os.write(self.ready_writer, b".")
                once_ready()
                self.wait_for_end()

        fork(live)
        self.child_count += 1

    def wait_for_end(self):
        os.read(self.life_reader, 1)

    def run(self, repeat=do_nothing, pause=0.2):
        """Prints the parent's pid once every child is ready, and stays until the time is up."""
        for _ in range(self.child_count):
            os.read(self.ready_reader, 1)
        print(os.getpid(), flush=True)

        signal.signal(signal.SIGCHLD, signal.SIG_IGN)
        while time.monotonic() < self.deadline:
            repeat()
            time.sleep(pause)


def main():
    kinds = " ".join(f"{name}: {build.__doc__}" for name, build in KINDS.items())
    parser = argparse.ArgumentParser(description=__doc__)
    parser.add_argument("kind", choices=KINDS, help=kinds)
    parser.add_argument("--workers", type=int, default=4)
    parser.add_argument("--parent-mib", type=int, help="the parent's heap, in place of the kind's")
    parser.add_argument("--seconds", type=float, default=120)
    options = parser.parse_args()
    KINDS[options.kind](Family(options))


main()
