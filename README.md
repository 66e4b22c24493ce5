# Room for More Workers

How many more workers can this machine take? Adding up resident sizes gives the wrong answer,
because much of that memory is shared. `room` follows a parent and its workers through /proc,
separates what the family pays for once from what each worker adds, and gives a cautious range for
how many more fit in a budget. It runs on Linux, as root or as the family's user.

    room watch PID --budget SIZE [--for 60s] [--every 2s] [--warm-up 60s] [--save FILE]
    room replay FILE --budget SIZE [--warm-up 60s]

The budget is for the whole family, and 1G is 1,024M. Ctrl-C ends a watch early and keeps its
samples. The exit code is 0 for a forecast (even "no room"), 3 if there's no answer yet, 1 for an
error and 2 for a wrong command line.

## Try it
`stet build` writes the program to tmp/main. This replays a made-up family, which has a worker
that's being swapped out, one that can't be inspected and a newborn:

    $ tmp/main replay examples/shop.json --budget 4G
    The family of shop (pid 700): 5 samples over 60.0s.
    At the end, its resident sizes added up to 2,790.0 MiB.
    It was using 650.0 MiB of shared memory and 250.0 MiB of private, swap included.

    PID  Worker  Private peak  Of it in swap  Standing
    701  shop        90.5 MiB        0.0 MiB  settled
    702  shop       100.0 MiB       60.0 MiB  settled
    703  shop         unknown        unknown  gap, so not averaged
    750  shop        20.0 MiB        0.0 MiB  not warmed up, so not averaged

    Gap in 5 of 5 samples: worker 703 can't be inspected: permission denied.

    In KiB                                    Cautious    Hopeful
      Budget                                 4,194,304  4,194,304
    - Once: the parent's private memory         40,960     40,960
    - Once: pages shared since a fork          614,400    614,400
    - Once: programs, libraries and files       51,200     51,200
    - Once: shared memory segments                   0          0
    - Once: room for those segments to fill          0          0
    - 4 running workers                        450,560    395,008
    = Room left                              3,037,184  3,092,736
    / What each worker adds                    112,640     97,536
    = More workers, rounded down                    26         31

    Cautious: each adds the largest peak seen, 102,400 KiB, plus 10%.
    Hopeful: each adds the average peak of 2 settled workers.
    A running worker is charged that much, or its own peak if that's more.

    Room for 26 to 31 more workers, which makes 30 to 35 in all.

This watches a real one, and reconsiders it. In place of `steady`, try `leaking`, `helpers`,
`segment`, `buffers` or `churning`.

    python3 examples/family.py steady --seconds 15 &
    sleep 2
    tmp/main watch $! --budget 1G --for 10s --every 500ms --warm-up 2s --save tmp/family.json
    tmp/main replay tmp/family.json --budget 4G --warm-up 2s

## The method
- **Each worker adds** its private pages, in memory or in swap, its page tables, its own segments,
  and the same for any helpers that it has started.
- **A segment is a worker's own** if no other worker maps it, or if it's the only worker that has
  touched it. The worker pays for all that's in it, in memory or in swap, even if the parent uses it
  too. But if every inspected worker maps it and no other worker has a segment of its own, it's paid
  for once, unless that worker is the only member that maps it. Where workers map separate slices
  of one segment, each slice counts as a segment.
- **The family pays once** for the parent, for pages that a fork left shared, and for the files and
  other segments that several members map. The forecast uses the sample where that came to most.
- **A worker is settled** if it has five readings from after its warm-up, isn't climbing, and has
  had no gap. Only settled workers are averaged. The rest are charged as if they had grown.
- **The hopeful end** takes the settled workers' average peak. **The cautious end** takes the
  largest peak of any worker plus 10%, and leaves room for the shared segments to fill.
- **Memory that comes and goes isn't climbing.** A reading is at rest if it's within 0.2% or 64 KiB
  of the lowest. Memory comes and goes if it has been at rest, left and come back, one of its last
  five readings is at rest, and one of its last three is no higher than the one before.
- **Other memory is climbing** if over the later half of its readings it grew by more than 0.2% and
  64 KiB, and by more than its ups and downs explain. If any worker or the parent is climbing,
  there's no number, and the report gives its largest rise from one judged reading to a later one.
  A slower leak goes unseen, so watch for longer to find a smaller one.

The forecast is only as good as the time that was watched, so watch under real load. /proc doesn't
show socket buffers and most other kernel memory, GPU memory, or file pages that aren't mapped in.

/proc shows who maps a segment and who has its pages in memory, but not what it's for. So it can't
settle every family:
- **With a single worker,** or just one that can be inspected, a buffer that it shares with the
  parent is paid for once, and the forecast is too high. Watch at least two workers.
- A buffer that several workers map is paid for once, too, if none of them has touched it or if two
  have. So is one segment that all the workers map whole, and each uses a part of.
- A common segment that only one worker has touched so far is taken for that worker's, if another
  worker doesn't map it or has a segment of its own.
- What a newborn maps and touches counts as any worker's does, and a gap's can't be seen. So either
  can change whose a segment is taken to be, for the samples that it's in.
- Swap hides who had touched a page. If several workers map a segment that's in swap, and none has a
  page of it in memory, it's taken for a worker's if another segment of the same size is a worker's
  or is hidden in the same way. Otherwise it's paid for once.

## How it's checked
Proved, from each worker's peak, standing and readings:
- The workers promised at the cautious end fit in the budget beside what any sample paid once, even
  if they and all the running ones grow as large as the largest seen. Those at the hopeful end fit
  if each adds the settled average. Each end is as many as its arithmetic allows, and the cautious
  one is never the higher.
- One more worker that isn't settled, such as a newborn or a gap, improves neither end, given
  the same figures for the rest. Its effect on whose a segment is isn't covered.
- A reading from a newborn, or one that missed live memory, isn't taken for a warm one. A worker
  marked as having had a gap is never settled.
- There's a number just when nobody is found climbing, a worker is settled and the parent has five
  warm readings. Memory that comes and goes is never found climbing, even a newborn's. Other memory
  that hasn't fallen since its middle reading is found climbing just if it has grown since then by
  more than 0.2% and 64 KiB.

Also proved:
- Of one mapping, the part that's surely a process's own has no resident page that the kernel calls
  shared, and has all of the process's share of anonymous swap.
- The two readings that are picked as evidence of climbing make the largest rise, and of equal
  rises the one that ends first. Printing them is only tested.
- Saved samples decode to just what was encoded.

Only tested:
- Reading /proc, finding the family, and noticing gaps: on made-up files, and on real families,
  one with workers that exit mid-read. Swap, huge pages and denied or hidden workers are tested
  only on made-up files.
- Adding mappings up across the family so that each page is paid for once, against a page-by-page
  model and on real families.
- Telling a worker's segments from the family's, on drawn families with swap, newborns and gaps,
  and on real ones.
- Gathering each worker's readings from the samples, and telling a leak from noise or a sawtooth.
- The printed report, the schedule, signals and saving.
