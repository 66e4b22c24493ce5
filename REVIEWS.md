# Reviews

## 2027-01-07, of 7b24409
Tried on real families: workers that fork jobs, detach helpers or run commands; buffers, slices and
shared files; odd names; heavy churn; 2,000 workers; and most of the limits that README.md names.
Also tried the edges of `--workers` and `--budget`, saving through a link and to a pipe, files cut
short or doubled, and a replay of 43,200 samples of 250 workers (4 s). Swap, huge pages and denied
or hidden workers weren't tried live. Three bugs were found.

### Bug 1: workers that fork short jobs get a number while they leak, or far too high a number
```python
# jobs.py WORKERS MIB_EACH JOBS_AT_ONCE JOB_MS LEAK_MIB_PER_SECOND
import os, sys, time
workers, mib, slots, job_ms, leak = map(int, sys.argv[1:])
began = time.time()
for _ in range(workers):
    if os.fork() == 0:
        heap, running = [b"x" * (mib << 20)], 0
        while time.time() - began < 70:
            if len(heap) <= (time.time() - began) * leak: heap.append(b"x" * (1 << 20))
            if os.fork() == 0: time.sleep(job_ms / 1000); os._exit(0)
            running += 1
            if running == slots: os.wait(); running -= 1
        os._exit(0)
time.sleep(70)
```

    python3 jobs.py 2 100 2 20 1 & sleep 6; tmp/main watch $! --budget 8G --warm-up 2s --workers 30

The answers depend on timing, so they vary from run to run.

- **`2 100 2 20 1`:** each worker leaks 1 MiB a second, all through the watch.
  - Right: no steady answer, and exit code 3 (SPEC.md, and rule 5 in NOTES.md).
  - Got, in four runs of four: both workers "settled", and a range such as "Room for 41 to 45 more
    workers".
- **`8 500 4 20 0`:** each worker holds a steady 500 MiB that it filled itself.
  - Right: at most 16 in all, and at least 15,000 MiB for 30 (rule 1). Refusing would be safe too.
  - Got: seven workers "settled" at a peak of 1.6 MiB, "Room for 45 to 413 more workers, which makes
    53 to 421 in all", and "allow 5,379 MiB". The report lists helpers that exited, but doesn't say
    that any memory was missed. Another run refused, as below.
- **`4 100 2 100 0`:** each worker holds a steady 100 MiB, and its jobs take 100 ms.
  - Right: a range, since nothing grows (rule 5).
  - Got: "went from 772 KiB to 105,320 KiB", and no steady answer. It never held under 100 MiB.

### Bug 2: a worker that detaches a helper is charged almost none of its own heap
```python
# detach.py: each worker fills 100 MiB, and then starts a background helper by a double fork.
import os, time
for _ in range(4):
    if os.fork() == 0:
        heap = b"x" * (100 << 20)
        if os.fork() == 0:
            if os.fork() == 0: time.sleep(20)
            os._exit(0)
        os.wait(); time.sleep(20); os._exit(0)
time.sleep(20)
```

    python3 detach.py & sleep 3; tmp/main watch $! --budget 2G --warm-up 2s --for 10s --workers 30

- Right: each worker adds about 101 MiB, so about 20 fit in all, and 30 need about 3,050 MiB. Each
  new worker needs that heap for itself (rule 1), and README.md counts a worker "together with
  whatever it starts". NOTES.md lets a helper leave the family when its worker has died, but these
  workers are alive. A like family whose helpers stay attached is charged in full.
- Got, with no gap or warning: four workers "settled" at 0.8 MiB, "Room for 2,069 to 2,278 more
  workers", and "allow 238 MiB". It also says that the family uses 215 MiB, though the four heaps
  alone are 400 MiB.

### Bug 3: a watch takes minutes where workers map many blocks of one pool
The parent makes one memfd and forks 128 workers. Worker `w` maps 1,000 blocks of 16 KiB, shared and
writable, with block `k` at offset `(128 * k + w) * 16 KiB`, and writes a byte in each.

    tmp/main watch PID --budget 8G --warm-up 1s --for 10s

- Right: an answer in about ten seconds. `cat` reads all the workers' smaps in 0.2 s.
- Got: five samples in 4 min 14 s, with a core busy throughout. With 64 workers it took 70 s, and
  with 64 workers of 250 blocks, 5 s. This is a rarer family than those above.

### For the owner to decide
README.md or NOTES.md gives each of these limits, or a claim leaves it out. Each was tried, and
could hurt a user. Should any of them get a warning, or no number?

Too many workers are promised:
- **Workers' buffers that are paid for once.** Each worker here needs 11 MiB and a 64 MiB buffer, so
  about 26 fit in 2G. The cautious end promised 134 or more in all, with no warning, where:
  - the buffer is an ordinary file, and the parent maps it only for reading;
  - it's an ordinary file, and there's one worker;
  - all the workers map one segment whole, and each uses a part;
  - all of them map every buffer, and none has touched its own yet, or a neighbor has read a byte;
  - each reads its own part of a file, and maps a common header at a lower address;
  - it's a memfd that's written but not mapped, or a segment that the worker alone maps and hasn't
    filled yet.
- **One newborn can flatter the forecast,** which SPEC.md and rule 3 forbid. Four workers with such
  buffers got "20 to 23 more". Beside a newborn that had inherited the buffers and read a byte of
  each, they got "142 to 157 more".
- **A large worker that becomes a gap** improves the forecast, despite rule 6. Workers of 100, 100
  and 400 MiB replay under 4G as "6 to 16 more". If the large one is denied in one sample, that's
  "6 to 34", and if it's denied throughout, "34 to 37". The gap is reported.
- **A logger that isn't named** in the watch: `logged-buffers` under 2G gets "135 to 176 more" with
  no warning, and "35 to 39" with `--service logger`. A replay that names it does warn.
- **A service that has gone without being read** costs nothing. Its gap is reported.

A number is given while memory grows:
- Workers whose peaks rise by 5 MiB each time, and come back to rest in between, are "settled".
- So are workers that release 200 MiB and then leak up to 20 MiB a second for the last 4 s of 9.

Too few workers are promised:
- A worker with one forked helper and two that run other programs, under a parent with 550 MiB, is
  charged 92 MiB, though it adds about 13.
- A common 256 MiB segment that one worker has touched is charged to it, if each worker also has a
  one-page segment. That gives "2 to 19 more" under 2G, where about 140 fit.

## 2027-01-07, of 1201d37
Looked where the review above didn't. The code is the same, so its bugs still stand. Tried on real
families: workers that restart their app, call exec, run threaded commands or fork snapshots; a file
mapped in parts; readers outside the family; leaks under bursts of work; busy and idle pools; a Node
cluster; transparent huge pages; 30,000 segments a worker; and a worker whose first thread has
exited. Also tried `nohup`, stopping or killing a watch, two watches saving to one file, a folder
removed during a save, a full stdout, and times from 1us to centuries. Swap, hugetlb and denied or
hidden workers still weren't tried live. Three more bugs were found, numbered on from those above.

### Bug 4: an app that has just been restarted passes for warmed up
```python
# restart.py: an app fills 200 MiB when it's 15 s old. Each worker starts its app anew after 25 s.
import os, time
app = "import time; time.sleep(15); cache = b'x' * (200 << 20); time.sleep(10)"
for _ in range(4):
    if os.fork() == 0: os.execvp("sh", ["sh", "-c", 'for _ in 1 2; do python3 -c "$0"; done', app])
time.sleep(50)
```

    python3 restart.py & sleep 27; tmp/main watch $! --budget 2G --warm-up 20s --for 10s --workers 30

- Right: no answer yet, and exit code 3. The apps are 2 to 12 s old during the watch, and the
  warm-up is 20 s. SPEC.md and rule 3 say that newborns can't flatter the forecast, and README.md
  counts a worker "together with whatever it starts". The same apps are refused as "not warmed up"
  if the parent restarts them itself. Once they're warm, 8 to 9 fit in all, and 30 need 6,856 MiB.
- Got, with no warning: four workers "settled" at 6.9 MiB, "266 to 293 in all", and "allow 243 MiB".
- Workers that reload themselves by exec, with no shell between, do the same: "272 to 300 in all".

### Bug 5: a file that all the workers read is charged to each, if they map its parts in different orders
```python
# parts.py TURN: each worker has 10 MiB of its own, and reads all of data.bin through eight maps.
import mmap, os, sys, time
data, part = open("data.bin", "rb"), 64 << 20
for worker in range(4):
    if os.fork() == 0:
        heap = b"x" * (10 << 20)
        order = [(k + worker * int(sys.argv[1])) % 8 for k in range(8)]
        maps = [mmap.mmap(data.fileno(), part, prot=mmap.PROT_READ, offset=k * part) for k in order]
        for one in maps: one[::4096]
        time.sleep(30); os._exit(0)
time.sleep(30)
```

    head -c 512M /dev/urandom > data.bin
    python3 parts.py 1 & sleep 3; tmp/main watch $! --budget 2G --warm-up 2s --for 8s --workers 100

- Right: what `parts.py 0` gets, where the workers have the same eight maps in one order. That's
  11.9 MiB each, "115 to 127 in all", and "allow 1,839 MiB". Memory that the workers use together is
  paid for once (rule 1), and they all use every page of this file.
- Got: 139.9 MiB each, "10 to 11 in all", and "allow 15,791 MiB". README.md says that a worker's
  first map of a file stands for them all, but warns only that its own parts may be paid for once.

### Bug 6: a threaded helper that exits is reported as uninspectable, and can cost the answer
```python
# commands.py COMMAND...: four steady workers of 100 MiB each run a command over and over.
import os, subprocess, sys, time
end = time.time() + 66
for _ in range(4):
    if os.fork() == 0:
        heap = b"x" * (100 << 20)
        while time.time() < end: subprocess.run(sys.argv[1:])
        os._exit(0)
time.sleep(67)
```

    python3 commands.py java -version 2>/dev/null & sleep 3; tmp/main watch $! --budget 8G --warm-up 2s

- Right: four settled workers and a range. Every process can be inspected, and NOTES.md says that a
  helper that has exited "doesn't keep its worker out of the average". With `/bin/true`, `sleep` or
  `python3`, which have one thread, no worker was ever left out for a gap.
- Got, in two runs of four: all four "gap, so not averaged", and "No answer: no worker could be
  measured without a gap". The other two left out three workers. The gaps read "helper … can't be
  inspected: its memory map is empty or unreadable". `node -e 0` and `go version` each left out two
  of the four in 41 samples. It depends on timing, and one such gap is enough for a worker.

### For the owner to decide
The method in README.md or NOTES.md allows each of these. Each was tried, and could hurt a user.

- **A leak in steps hides behind large requests,** though SPEC.md and rule 5 forbid a number. Each
  worker leaked 2 MiB every 5 s, and held 150 MiB more for 3 s in every 20. Its resting size went
  from 52 to 77 MiB in the 60 s watch, and never fell. In three runs of three, all were "settled",
  with "Room for 29 to 32 more workers" under 8G.
- **Memory that the parent loads for each worker is paid for once.** A parent loads a 100 MiB shard
  before each fork, and keeps it. About 20 workers fit in 2G, but it promised "972 to 1,307 in all".
  README.md doesn't list this among the families that /proc can't settle.
- **A reader outside the family halves a worker's own file.** Each worker fills a 100 MiB file that
  no other member maps, and "18 to 20 in all" fit in 2G. Once an outside collector maps and reads
  those files, it's "32 to 35", with no warning.
- **One request in the last sample can cost the answer,** despite rule 5. Of 64 workers that leak
  nothing and are busy 2% of the time, one was caught at work only in the last sample, and was
  called climbing. That refused one watch of four.
