# Room for More Workers

How many more workers can this machine take? Adding up resident sizes gives the wrong answer,
because much of that memory is shared. `room` follows a parent and its workers through /proc,
separates what the family pays for once from what each worker adds, and gives a cautious range for
how many more fit in a budget. It runs on Linux, as root or as the family's user.

    room watch PID --budget SIZE [--for 60s] [--every 2s] [--warm-up 60s] [--save FILE]
               [--service WHO]... [--workers N]
    room replay FILE --budget SIZE [--warm-up TIME] [--service WHO]... [--workers N]

The budget is for the whole family, and 1G is 1,024M. Ctrl-C ends a watch early and keeps its
samples. The exit code is 0 for a forecast (even "no room"), 3 if there's no answer yet, 1 for an
error and 2 for a wrong command line. A replay uses `--warm-up` if it's given, and otherwise the one
that was saved, or 60s if the file has none.

Each direct child of the parent is a worker, together with whatever it starts. So if the workers
come from a fork server, that's the parent to name. Name any child that isn't a worker, such as a
scheduler or a logger, with `--service`. WHO is a pid if it has only digits, and otherwise the
child's whole last seen name, as the report's table shows it (the kernel keeps only 15 bytes). A
replay uses the services that were saved, unless it's given any, which replace them all.

If you know how many workers you need, `--workers N` adds a last line with the budget to allow for
them, even if they don't fit in `--budget`. N is from 1 to 1000000, and counts the running workers
but no services. A report with no answer has no such line. A replay uses the count that was saved,
unless it's given another.

## Try it
`stet build` writes the program to tmp/main. This replays a made-up family, which has a worker
that's being swapped out, one that can't be inspected and a newborn:

    $ tmp/main replay examples/shop.json --budget 4G
    The family of shop (pid 700): 5 samples over 60.0s.
    At the end, its resident sizes added up to 2,790.0 MiB.
    It was using 650.0 MiB of shared memory and 250.0 MiB of private, swap included.
    Those totals leave out memory that couldn't be inspected.

    PID  Worker  Private peak  Of it in swap  Standing
    701  shop        90.5 MiB        0.0 MiB  settled
    702  shop       100.0 MiB       60.0 MiB  settled
    703  shop         unknown        unknown  gap, so not averaged
    750  shop        20.0 MiB        0.0 MiB  not warmed up, so not averaged

    Gap in 5 of 5 samples: worker 703 can't be inspected: permission denied.

    In KiB                                    Cautious    Hopeful
      Budget                                 4,194,304  4,194,304
    - Once: the parent's private memory         40,960     40,960
    - Once: pages shared since a fork          614,400    614,400
    - Once: programs, libraries and files       51,200     51,200
    - Once: shared memory segments                   0          0
    - Once: room for those segments to fill          0          0
    - 4 running workers                        450,560    395,008
    = Room left                              3,037,184  3,092,736
    / What each worker adds                    112,640     97,536
    = More workers, rounded down                    26         31

    Cautious: each adds the largest peak seen, 102,400 KiB, plus 10%.
    Hopeful: each adds the average peak of 2 settled workers.
    A running worker is charged that much, or its own peak if that's more.

    Room for 26 to 31 more workers, which makes 30 to 35 in all.

This asks what a hundred of its workers would need:

    $ tmp/main replay examples/shop.json --budget 4G --workers 100 | tail -1
    For 100 workers in all, allow 11,690 MiB (10,220 MiB at the hopeful end).

This watches a real one, and reconsiders it. In place of `steady`, try `leaking`, `helpers`,
`segment`, `buffers`, `sliced-buffers`, `headed-buffers` or `churning`. With `--service logger`, try
`logged-buffers`, or add `--service scheduler` and try `services`. examples/forking.py has families
whose workers fork or run commands.

    python3 examples/family.py steady --seconds 15 &
    sleep 2
    tmp/main watch $! --budget 1G --for 10s --every 500ms --warm-up 2s --save tmp/family.json
    tmp/main replay tmp/family.json --budget 4G

## The method
- **Each worker adds** its private pages, in memory or in swap, its page tables, its own segments,
  and the same for any helpers that it has started.
- **Forking doesn't hide a worker's heap,** whether its forks stay, exit or detach. /proc says only
  how many processes use a page. So a worker is charged the most that it could be sharing with
  nobody but its forks, counting those that it had while it was read and any that may have detached.
  A detached helper's own memory isn't counted.
- **Commands add only their own memory,** however short they are, if they're started by vfork and
  exec, as `posix_spawn` and Python's `subprocess` start them. Such a worker or service pays nothing
  of what it shares with the parent in memory. "Where that stops for commands" has the exceptions.
- **A segment is a worker's own** if no other worker maps it, or if it's the only worker that has
  touched it. The worker pays for all that's in it, in memory or in swap, even if the parent uses it
  too. But if every inspected worker maps it and no other worker has a segment of its own, it's paid
  for once, unless that worker is the only member that maps it. Where workers map separate slices
  of one segment, each slice counts as a segment. A worker's slice is all that it maps and no other
  worker does, so a common header isn't in it. A file that serves as a worker's buffer, such as one
  in /run or /tmp that it maps for writing and the parent maps at all, counts as a segment too.
- **The family pays once** for the parent, for pages that a fork left shared, in memory or in swap,
  and for the files and other segments that several members map. The forecast uses the sample where
  that came to most.
- **A worker is settled** if it has five readings from after its warm-up, isn't climbing, and has
  had no gap. Only settled workers are averaged. The rest are charged as if they had grown.
- **A reading isn't warm** while most of it is held only by processes younger than the warm-up, as
  when an old shell has just restarted its app. It still counts toward the peak. A process that
  calls exec during the watch is new again. An exec from before the watch, or one with no address
  randomization, goes unnoticed, and a shell that's read between two apps is warm.
- **The hopeful end** takes the settled workers' average peak. **The cautious end** takes the
  largest peak of any worker plus 10%, and leaves room for the shared segments to fill.
  There, each reading counts at full size those of the worker's own segments and slices that the
  parent or a service maps too.
- **The budget for N workers** adds up, at each end, the "Once" rows, what each running worker is
  charged, and what each worker adds for the rest of the N. If more than N are running, it takes the
  N largest charges. Each sum is rounded up to a whole MiB.
- **Services are paid for once,** even those that have gone. Each name costs the largest sum of the
  peaks of its services that one sample holds. The cautious end takes the peaks with full buffers,
  and adds 10%. A service is judged as a worker is, but only by its own readings, and never counts
  as one. There's no number if one is climbing, or is running and isn't settled.
- **A service counts as the parent does** in deciding whose a segment, slice or buffer file is, here
  and below. So a buffer that one worker shares with a logger is that worker's.
- **Memory that comes and goes isn't climbing.** A reading is at rest if it's within 0.2% or 64 KiB
  of the lowest. Memory comes and goes if it has been at rest, left and come back, one of its last
  five readings is at rest, and one of its last three is no higher than the one before.
- **Other memory is climbing** if over the later half of its readings it grew by more than 0.2% and
  64 KiB, and by more than its ups and downs explain. They explain nothing if more than half of its
  readings are lower than all that follow, and its last five all show that growth. If any worker or
  the parent is climbing, there's no number, and the report gives its largest rise from one judged
  reading to a later one. A slower leak goes unseen, so watch for longer to find a smaller one.
  So does a rise after a large release, if it fills less than half the watch and stays below the
  old size.
- **A leak in steps is climbing too,** whatever its requests hold, if more than half of its
  readings, counting the last, are no higher than the lowest that follows them, the lowest of the
  later half is above the lowest of all, and the lowest of the last five is above the lowest of the
  later half. A difference within 0.2% or 64 KiB counts as none. Steps can still hide if half the
  readings catch a request, or if the resting size rose in only one half of the watch.

The forecast is only as good as the time that was watched, so watch under real load. /proc doesn't
show socket buffers and most other kernel memory, GPU memory, or file pages that aren't mapped in.

/proc shows who maps a segment and who has its pages in memory, but not what it's for. So it can't
settle every family:
- **A single worker,** or just one that can be inspected, can't show whether a segment that it
  shares with the parent is its buffer. So there's no number if no sample holds two settled workers,
  and in some sample the segments paid for once, with their room to fill, come to more than a tenth
  of the largest settled peak. But its buffer isn't noticed if that's an ordinary file, and then the
  forecast is too high. Watch at least two workers.
- **Forks that can't be read** leave it in doubt how many processes use a page, and the doubt goes
  against the worker. Beside short jobs it can be charged for a part of what it inherited. With only
  one or two workers that can be all of it, above all if the parent has released its copy. That
  doubt comes and goes, as does the memory of jobs and commands, so in some watches they pass for
  climbing, and they can hide a leak that's small beside them.
- **Where that stops for commands:** /proc doesn't show how a child that has called exec or gone was
  started. So the doubt above still falls on a worker that runs commands if:
  - it starts them by a real fork, has a fork beside them, or any fork of its program has detached;
  - one can't be started, and is caught exiting with no exec, as a fork would be;
  - the parent has released or rewritten its copy. Those pages are charged to the worker if its
    commands are enough to explain their users, as one is with two workers;
  - its share of the inherited pages is above the parent's by more than all its private memory, as
    it can be if the parent has released them, or if it's small and others fork between the reads.
- **A heap can still pass for shared** in a reading if a fork is born and gone within that one read.
  Inherited pages that the worker rewrote can too, if the fork calls exec within the read, or the
  kernel doesn't list children, or the worker has more forks than it seemed to. If several helpers
  of one program each fill a heap and lose a fork, only the largest is sure to count. A helper that
  detaches and is adopted by the parent is taken for a worker, and their heap is paid for once.
- **A fork that has exactly its parent's sizes** is taken for a vfork and left out, in its first
  second or while its parent is blocked in the kernel.
- **A replay can't divide segments anew.** They stay as the watch divided them, with the services
  that it was given. If it took a logger for a worker, the buffers that the logger reads are still
  paid for once, and the forecast is too high. The report warns if a replay's services differ and
  any segment was paid for once. Watch again with the right services.
- An ordinary file is a worker's buffer only if the worker maps it for writing, and another worker
  has one too. One that it fills by `write`, and only the parent or a service maps, is paid for
  once.
- A service that has gone is charged the most that was seen of it, even if that's nothing because it
  was never read. If it comes back, it may need more than was allowed for it.
- If both the parent and a service map all of a sliced segment, the cautious end leaves room once
  for its spare slices, as well as for each new worker's.
- A buffer that several workers map is paid for once, too, if none of them has touched it or if two
  have. So is one segment that all the workers map whole, and each uses a part of.
- Where workers only read a file, each one's first map of it stands for them all. So if they each
  map a common header and a part of their own, those parts may be paid for once.
- A common segment that only one worker has touched so far is taken for that worker's, if another
  worker doesn't map it or has a segment of its own.
- What a newborn maps and touches counts as any worker's does, and a gap's can't be seen. So either
  can change whose a segment is taken to be, for the samples that it's in.
- If one map of the parent's takes in both the slices and a table of its own, the table's pages are
  charged to slices that have room for them. The cautious end also leaves room for them once.
- Swap hides who had touched a page. If several workers map a segment that's in swap, and none has a
  page of it in memory, it's taken for a worker's if another segment of the same size is a worker's
  or is hidden in the same way. Otherwise it's paid for once.
  So two common tables of one size go to workers, and buffers of unequal sizes are paid for once.
- Nor does /proc say which swapped pages are shared. Those that a fork left shared are paid for
  once, and the members pay their shares too. If no one member maps all the shared pages that are in
  swap, as when pairs of workers each share their own, some can still drop out of the forecast.

## Other known limits and bugs
None of these gets a warning of its own. REVIEWS.md has a family for each, and for the bugs that
have since been fixed.

Too many workers can be promised:
- A memfd that a worker writes but doesn't map isn't seen, and a segment that it alone maps gets no
  room to fill.
- Memory that the parent loads for each worker before it forks, and keeps, is paid for once.
- A reader outside the family takes its share off a file that only one worker maps.
- A newborn that reads a byte of each worker's buffer makes them all pass for common.
- A large worker that becomes a gap drops out of the average, and of the peak if it's never read.
- A logger that isn't named in the watch makes the buffers that it reads pass for common.
- Workers whose peaks keep rising get a number if they come back to rest in between.

Too few can be promised, or there's no answer:
- A file that all the workers read is charged in part to each, if they map its parts in different
  orders.
- A worker with a forked helper is charged for some of what it inherited, if other processes of the
  family, such as helpers that run other programs, don't share that.
- A threaded helper, such as java, node or go, that exits while it's read can be reported as one
  that can't be inspected. That keeps its worker out of the average.
- A worker's one request can pass for climbing, if only the last sample catches it.

A watch takes minutes where many workers each map a thousand blocks of one pool.

## How it's checked
The proofs cover two jobs: dividing the pages among the members that were read, and working out the
answer from the samples. They don't rule out a panic. Nor do they show that a sample is true to the
family, since finding and reading its processes is only tested.

**Proved of how pages are divided,** taking the kernel's counts as given:
- A process pays for its private anonymous pages, its share of anonymous swap, and the pages that it
  alone has written in a copy of a file. That charge has no resident page that the kernel calls
  shared.
- Adding up a process's mappings, and then a worker's helpers, loses no private page or proportional
  share, and counts none twice.
- A process with forks keeps a map's shared anonymous pages as its own, if the parent shares none
  there and they have no more users than it and its forks. By that rule it keeps nothing of a map
  where the parent shares as much, if every process of its program uses each page or no fork was
  missed. Counting the forks, telling them from commands, and charging what's kept on top of the sum
  above, are only tested.
- Each file, segment and slice is paid for in full: the members' shares added up, or all that one of
  them sees if that's more, plus the most swap that one of them reports. It's paid for just once if
  all their maps of it start at the same place.
- No member is charged for a file that another maps from the same place, apart from pages that it
  has written in a copy. The same goes for a segment, once two workers have touched it.
- What a fork left shared is paid for once: the members' shares, or all that one of them has if
  that's more. So is the most of it that one member could have in swap.
- A segment is a worker's own just as "The method" says, or if swap hides whose it is and there's
  another of its size. That worker is one that maps it, and pays for all that's in it.
- If two or more workers each map a part of a segment that no other worker maps, each pays for all
  that it sees in its part. A map that another worker has too, such as a header, isn't in a slice.
  This supposes that no name in /proc has a line break.

These rules start from figures that are only tested: how much of an object a member sees, in memory
and in swap, which files count as segments, and how much of a shared heap is a worker's own. Also
only tested are which worker gets a segment that swap hides, maps that partly overlap, and that a
family doesn't pay for a slice again through the parent's or a service's wider map.

**Proved of the forecast,** taking the samples as given:
- Each child is listed once. Its peak, its readings, whether it has had a gap and whether it still
  runs are just what the samples say.
- A reading is warm only if it's from after the warm-up and has no gap. Here and below, a helper
  that exited before it was read doesn't count as a gap.
- The workers promised at the cautious end fit in the budget beside what any sample paid once, and
  all the services of any sample at their peaks. That's even if they and all the running ones grow
  to the largest reading of any worker, with its room for buffers filled. Measuring that room is
  only tested, and a segment that a worker alone maps gets none.
- Those at the hopeful end fit if each adds the average peak of the settled workers.
- Each end is as many as its arithmetic allows, and the cautious one is never the higher.
- The services cost just what "The method" says, and none is in what a worker adds or among the
  running workers. Which children a WHO matches is only tested.
- Adding newborns, gaps or services to a recording raises neither end, provided that the others'
  readings stay the same and no sample pays less once. Nor does it turn a refusal into a number,
  unless there's a single settled worker and they lower the segments paid for once.
  In a live family they can change those figures, by changing whose a segment is. And the forecast
  can be higher with a gap than it would have been if that worker had been read.
- The answer doesn't depend on how much of a reading is in swap. If two recordings of the same
  children both get a range, and one is nowhere lighter than the other, neither of its ends is
  higher. That swapping pages out makes no sample lighter is only tested.
- There's a number just when nobody is found climbing, a worker is settled, the parent has five warm
  readings, each running service is settled, and the rule for a single worker doesn't forbid it.
- Memory that comes and goes is never found climbing, even a newborn's. Other memory is judged once
  it has five warm readings. If it hasn't fallen since the middle one, it's found climbing just if
  it has grown since then by more than 0.2% and 64 KiB. If it has fallen, it's found climbing at
  least where "The method" says that its ups and downs explain nothing, or that it leaks in steps.
- Readings that missed only helpers are judged in the same way, by themselves, if there are at least
  five and they outnumber the warm ones.

**Proved of the budget for N workers,** wherever there's a range:
- Each figure is the sum that "The method" gives, rounded up to a whole MiB.
- If N is more than are running, each figure is the smallest budget, in whole MiB, that has room for
  N in all at its end.
- The cautious figure is never below the hopeful one, and neither falls as N rises.
- Adding newborns, gaps or services lowers neither figure, and nor do heavier readings, on the same
  terms as for the range.

**Also proved:**
- The two readings that are picked as evidence of climbing make the largest rise, and of equal
  rises the one that ends first. Printing them is only tested.
- Given how old a child's processes are and how much each holds, the reading's age is past any
  warm-up just if some process's is, and the younger ones hold at most half of it.
- Saved samples decode to just what was encoded.

**Only tested:**
- How much room a worker's buffers have to fill, and that the workers promised fit with full ones,
  from /proc to the range, on drawn families. The room is also tried on real ones.
- That a member whose maps meet no slice loses nothing to one, and nor does any such map of the
  parent's, on drawn families.
- How slices are divided where a service maps them too, and that the promised workers fit beside
  it, from /proc to the range, on drawn families. Services are also tried on real ones.
- That a worker's file costs the same whether the parent and a service read or write it, on drawn
  families. Such files are also tried on real ones.
- That a child is read again when a job is replaced, on made-up files and on real families.
- Reading, saving and printing the count of workers and its figures, and that there are none without
  a range.
- That a replay prints the live report, and that a thread's id is refused.
- Reading /proc, finding the family, noticing gaps, and putting the charges into a sample: on
  made-up files, and on real families, one with workers that exit mid-read. Swap, huge pages and
  denied or hidden workers are tested only on made-up files.
- That the kernel's counts mean what the proofs take them to, against a page-by-page model and on
  real families. The same goes for how much of a heap a worker keeps among its helpers.
- That swapping pages out raises neither end, from /proc to the range. It's tried on drawn families
  with strangers, a newborn or a gap, where one member uses all the shared swap, no segment changes
  hands and no worker has helpers.
- That a worker pays for what it filled, and the family once for what they all inherited, on drawn
  families whose forks stay, exit, detach or are born after the listing. It's also tried on real
  ones.
- That a worker or a service pays for just its own memory and its running commands', and that
  commands hide no rewritten page, on drawn families. Commands are also tried on real workers, and
  slow/families.py tries them beside a leak.
- How much of a reading each process holds, on drawn families, and noticing an exec. Both are also
  tried on real ones, by slow/families.py, which `stet test` doesn't run.
- Several maps of one object, the swap where windows overlap, and the written copies that a worker
  keeps among its helpers, on drawn families.
- What newborns and gaps do to whose a segment is, on drawn families.
- Telling a leak from noise or a sawtooth.
- The schedule, signals, saving and the printed report, whose arithmetic is redone from its text.

**Checked at run time:** a figure in /proc or in a saved file that's out of range is refused, and an
overflow stops the program. Neither is ever wrapped into an answer.
