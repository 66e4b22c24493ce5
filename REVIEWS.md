# Reviews

## 2027-01-07, of 7b24409
Tried on real families: workers that fork jobs, detach helpers or run commands; buffers, slices and
shared files; odd names; heavy churn; 2,000 workers; and most of the limits that README.md names.
Also tried the edges of `--workers` and `--budget`, saving through a link and to a pipe, files cut
short or doubled, and a replay of 43,200 samples of 250 workers (4 s). Swap, huge pages and denied
or hidden workers weren't tried live. Three bugs were found.

### Bug 1: workers that fork short jobs get a number while they leak, or far too high a number
```python
# jobs.py WORKERS MIB_EACH JOBS_AT_ONCE JOB_MS LEAK_MIB_PER_SECOND
import os, sys, time
workers, mib, slots, job_ms, leak = map(int, sys.argv[1:])
began = time.time()
for _ in range(workers):
    if os.fork() == 0:
        heap, running = [b"x" * (mib << 20)], 0
        while time.time() - began < 70:
            if len(heap) <= (time.time() - began) * leak: heap.append(b"x" * (1 << 20))
            if os.fork() == 0: time.sleep(job_ms / 1000); os._exit(0)
            running += 1
            if running == slots: os.wait(); running -= 1
        os._exit(0)
time.sleep(70)
```

    python3 jobs.py 2 100 2 20 1 & sleep 6; tmp/main watch $! --budget 8G --warm-up 2s --workers 30

The answers depend on timing, so they vary from run to run.

- **`2 100 2 20 1`:** each worker leaks 1 MiB a second, all through the watch.
  - Right: no steady answer, and exit code 3 (SPEC.md, and rule 5 in NOTES.md).
  - Got, in four runs of four: both workers "settled", and a range such as "Room for 41 to 45 more
    workers".
- **`8 500 4 20 0`:** each worker holds a steady 500 MiB that it filled itself.
  - Right: at most 16 in all, and at least 15,000 MiB for 30 (rule 1). Refusing would be safe too.
  - Got: seven workers "settled" at a peak of 1.6 MiB, "Room for 45 to 413 more workers, which makes
    53 to 421 in all", and "allow 5,379 MiB". The report lists helpers that exited, but doesn't say
    that any memory was missed. Another run refused, as below.
- **`4 100 2 100 0`:** each worker holds a steady 100 MiB, and its jobs take 100 ms.
  - Right: a range, since nothing grows (rule 5).
  - Got: "went from 772 KiB to 105,320 KiB", and no steady answer. It never held under 100 MiB.

### Bug 2: a worker that detaches a helper is charged almost none of its own heap
```python
# detach.py: each worker fills 100 MiB, and then starts a background helper by a double fork.
import os, time
for _ in range(4):
    if os.fork() == 0:
        heap = b"x" * (100 << 20)
        if os.fork() == 0:
            if os.fork() == 0: time.sleep(20)
            os._exit(0)
        os.wait(); time.sleep(20); os._exit(0)
time.sleep(20)
```

    python3 detach.py & sleep 3; tmp/main watch $! --budget 2G --warm-up 2s --for 10s --workers 30

- Right: each worker adds about 101 MiB, so about 20 fit in all, and 30 need about 3,050 MiB. Each
  new worker needs that heap for itself (rule 1), and README.md counts a worker "together with
  whatever it starts". NOTES.md lets a helper leave the family when its worker has died, but these
  workers are alive. A like family whose helpers stay attached is charged in full.
- Got, with no gap or warning: four workers "settled" at 0.8 MiB, "Room for 2,069 to 2,278 more
  workers", and "allow 238 MiB". It also says that the family uses 215 MiB, though the four heaps
  alone are 400 MiB.

### Bug 3: a watch takes minutes where workers map many blocks of one pool
The parent makes one memfd and forks 128 workers. Worker `w` maps 1,000 blocks of 16 KiB, shared and
writable, with block `k` at offset `(128 * k + w) * 16 KiB`, and writes a byte in each.

    tmp/main watch PID --budget 8G --warm-up 1s --for 10s

- Right: an answer in about ten seconds. `cat` reads all the workers' smaps in 0.2 s.
- Got: five samples in 4 min 14 s, with a core busy throughout. With 64 workers it took 70 s, and
  with 64 workers of 250 blocks, 5 s. This is a rarer family than those above.

### For the owner to decide
README.md or NOTES.md gives each of these limits, or a claim leaves it out. Each was tried, and
could hurt a user. Should any of them get a warning, or no number?

Too many workers are promised:
- **Workers' buffers that are paid for once.** Each worker here needs 11 MiB and a 64 MiB buffer, so
  about 26 fit in 2G. The cautious end promised 134 or more in all, with no warning, where:
  - the buffer is an ordinary file, and the parent maps it only for reading;
  - it's an ordinary file, and there's one worker;
  - all the workers map one segment whole, and each uses a part;
  - all of them map every buffer, and none has touched its own yet, or a neighbor has read a byte;
  - each reads its own part of a file, and maps a common header at a lower address;
  - it's a memfd that's written but not mapped, or a segment that the worker alone maps and hasn't
    filled yet.
- **One newborn can flatter the forecast,** which SPEC.md and rule 3 forbid. Four workers with such
  buffers got "20 to 23 more". Beside a newborn that had inherited the buffers and read a byte of
  each, they got "142 to 157 more".
- **A large worker that becomes a gap** improves the forecast, despite rule 6. Workers of 100, 100
  and 400 MiB replay under 4G as "6 to 16 more". If the large one is denied in one sample, that's
  "6 to 34", and if it's denied throughout, "34 to 37". The gap is reported.
- **A logger that isn't named** in the watch: `logged-buffers` under 2G gets "135 to 176 more" with
  no warning, and "35 to 39" with `--service logger`. A replay that names it does warn.
- **A service that has gone without being read** costs nothing. Its gap is reported.

A number is given while memory grows:
- Workers whose peaks rise by 5 MiB each time, and come back to rest in between, are "settled".
- So are workers that release 200 MiB and then leak up to 20 MiB a second for the last 4 s of 9.

Too few workers are promised:
- A worker with one forked helper and two that run other programs, under a parent with 550 MiB, is
  charged 92 MiB, though it adds about 13.
- A common 256 MiB segment that one worker has touched is charged to it, if each worker also has a
  one-page segment. That gives "2 to 19 more" under 2G, where about 140 fit.
