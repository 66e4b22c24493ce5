# The method and its limits

This page says how `room` gets its answer, and [where that answer can be wrong](#limits).
[README.md](README.md) says how to run it, and explains the words in its report. These are used too:

- The **members** of a family are the parent and each of its children, with that child's helpers.
- A **reading** is what one member adds in one sample.
- A **fork** is a process that still has a copy of its parent's memory. It has **detached** if it
  lives on outside the family. A **job** is a short-lived fork, and a **command** is a helper that
  runs another program.
- A process **maps** a file or a segment to reach its pages, and has **touched** those that it has
  read or written.
- A **slice** is all of a segment that one worker maps and no other worker does.
- A **buffer** is a segment, a slice or a file that one worker shares with the parent or a service.

## The method

### Who pays for each page
- **Each worker adds** its private pages, in memory or in swap, its page tables and its own
  segments, and the same for its helpers.
- **The family pays once** for the parent, for pages that a fork left shared, in memory or in swap,
  and for the files and other segments that several members map. The forecast uses the sample where
  that came to most.
- **Forking doesn't hide a worker's heap,** whether its forks stay, exit or detach. /proc says only
  how many processes use a page. So a worker or a service is charged the most that it could be
  sharing with nobody but its forks, counting those that it had while it was read and any that may
  have detached. That includes pages that it has written in a private copy of a file.
- **Commands add only their own memory,** however short they are, if they're started by vfork and
  exec, as `posix_spawn` and Python's `subprocess` start them. Their worker or service pays nothing
  of what it shares with the parent in memory.
- **A segment is a worker's own** if no other worker maps it, or if it's the only worker that has
  touched it. The worker pays for all that's in it, in memory or in swap, even if the parent, a
  service or an outsider uses it too. But if every inspected worker maps it and no other worker has
  a segment of its own, it's paid for once, unless that worker is the only member that maps it.
- **Swap can hide whose a segment is,** if several workers map it and none has a page of it in
  memory. Then it's taken for a worker's if another segment of the same size is a worker's, or is
  hidden in the same way. Otherwise it's paid for once.
- **Each slice counts as a segment,** where two or more workers have slices of one. A header that
  they all map is in no slice.
- **A file that serves as a buffer counts as a segment,** such as one in /run or /tmp that a worker
  maps for writing and the parent maps at all.
- **A service counts as the parent does** in deciding whose a segment, a slice or a file is, here
  and below. So a buffer that one worker shares with a logger is that worker's.

### Which readings are trusted
- **A reading is warm** if it has no gap, and is from after the warm-up. It isn't warm while more
  than half of it is held only by processes younger than the warm-up, as when an old shell has just
  restarted its app. A process that calls exec during the watch is new again. Every reading counts
  toward the peak, warm or not.
- **A child is settled** if it has five warm readings, isn't climbing, and has had no gap. A helper
  that exited is listed as a gap, but doesn't count as one here. One that can't be inspected does.
- **Memory is judged** once it has five warm readings. If a helper couldn't be inspected in five or
  more readings since the warm-up, and those outnumber the warm ones, they're judged by themselves
  too. A newborn worker is judged by all of its readings, however few: it's climbing once it has
  passed every settled worker and is still growing.
- **Memory that comes and goes isn't climbing,** even a newborn's. A reading is at rest if it's no
  higher than the lowest. Memory comes and goes if it has been at rest, left and come back, one of
  its last five readings is at rest, and one of its last three hasn't risen at all from the one
  before.
- **Other memory is climbing** if it grew over the later half of its readings, by more than its ups
  and downs explain. They explain nothing if more than half of its readings are lower, by any
  amount, than all that follow, and its last five all show that growth.
- **A leak in steps is climbing too,** whatever its requests hold, if three things are so. More than
  half of its readings, counting the last, are no higher than the lowest that follows them. The
  lowest of the later half is above the lowest of all. The lowest of the last five is above the
  lowest of the later half.

In these rules, a rise of up to 64 KiB, or up to 0.2% of the lower reading, counts as none, except
where they say otherwise. The later half begins at the middle reading, or the earlier of the middle
two. For each member that's climbing, the report gives its largest rise from one judged reading to
a later one.

### The arithmetic
- **The hopeful end** takes the settled workers' average peak for what each worker adds.
- **The cautious end** takes the largest peak of any worker plus 10%, and leaves room for the shared
  segments to fill. There, each reading counts the worker's buffers at their full size.
- **A running worker** is charged what each worker adds, or its own peak if that's more. So a
  newborn, or one that can't be inspected, is charged as if it had grown. One that has exited by the
  last sample is charged nothing, but its peak and its climbing still count.
- **Services are paid for once,** even those that have gone. Each name costs the largest sum of the
  peaks of its services that one sample holds. The cautious end takes the peaks with full buffers,
  and adds 10%. A service is judged as a worker is, but only by its own readings.
- **The budget for N workers** adds up, at each end, the "Once" rows, what each running worker is
  charged, and what each worker adds for the rest of the N. If more than N are running, it takes the
  N largest charges. Each sum is rounded up to a whole MiB.

## Limits
/proc shows who maps a page and how many use it, but not what it's for. So some families get the
wrong answer. The limits are grouped by which way they err, and the report doesn't warn of one
unless that's said here.

### Too many workers are promised
Some memory isn't seen:
- The forecast is only as good as the time that was watched, so watch under real load.
- /proc doesn't show socket buffers and most other kernel memory, GPU memory, or file pages that
  aren't mapped in. So a memfd that a worker writes but doesn't map isn't seen.
- A helper's own memory isn't counted once it has detached, or its worker has died. Nor is it if
  /proc hides the helper. A child that /proc hides is noticed only if the kernel lists children.
- A fork that has exactly its parent's sizes is taken for a vfork and left out, in its first second
  or while its parent is blocked in the kernel.
- A large worker that becomes a gap drops out of the average, and of the peak if it's never read.
  The gap is reported.
- A service that has gone is charged the most that was seen of it, even if that's nothing because it
  was never read. If it comes back, it may need more.
- A segment that a worker alone maps gets no room to fill. Nor does an ordinary file that isn't a
  buffer, even on a tmpfs.
- A program that has just been replaced by an exec passes for warm, if that was before the watch or
  there's no address randomization. So does a shell that's read between two apps.

Some memory that each worker needs is paid for once:
- Memory that the parent loads for each worker before it forks, and keeps, is paid for once.
- A buffer that several workers map is paid for once if none of them has touched it, or if two have.
  So a newborn that reads a byte of each worker's buffer makes them all pass for common.
- So is one segment that all the workers map whole, and each uses a part of.
- A logger that isn't named with `--service` in the watch makes the buffers that it reads pass for
  common. A replay can't divide segments anew, though it warns if its services differ from the
  watch's and any segment was paid for once. Watch again with the right services.
- An ordinary file is a worker's buffer only if the worker maps it for writing, and another worker
  has one too. So a single worker's file isn't noticed, and one that a worker fills by `write`, and
  only the parent or a service maps, is paid for once.
- Where workers only read a file, each one's first map of it stands for them all. So if they each
  map a common header and a part of their own, those parts may be paid for once.
- A reader outside the family takes its share off a file that only one worker maps. It can also hide
  some pages that a worker with forks has written in its copy of a file.
- A worker's heap can pass for shared in a reading if a fork is born and gone within that one read.
  Inherited pages that the worker rewrote can too, if the fork calls exec within the read, or the
  kernel doesn't list children, or the worker has more forks than it seemed to.
- A process outside the family that /proc hides, or that can't be inspected, isn't allowed for. If
  it shares the family's pages, some of a worker's heap can pass for shared.
- If several helpers of one program each fill a heap and lose a fork, only the largest is sure to
  count.
- A helper that detaches and is adopted by the parent is taken for a worker, and the heap that they
  share is paid for once.

Swap hides who uses a page:
- Buffers of unequal sizes are paid for once, if several workers map each and none has a page of it
  in memory.
- If no one member maps all the shared pages that are in swap, as when pairs of workers each share
  their own, some can drop out of the forecast.

### There's a number though memory is growing
- A leak goes unseen if it adds no more than 0.2% or 64 KiB in the later half of the watch. Watch
  for longer to find a smaller one.
- So does a rise after a large release, if it fills less than half the watch and stays below the old
  size.
- A leak in steps can hide if half the readings catch a request, or if the resting size rose in only
  one half of the watch.
- Workers whose peaks keep rising get a number if they come back to rest in between. The forecast
  uses the highest peak so far.
- Jobs and commands that come and go can hide a leak that's small beside them.

### Too few workers are promised
Workers with forks or commands are charged for some of what they inherited:
- That happens beside short jobs, since a fork that can't be read leaves it in doubt how many
  processes use a page. With only one or two workers it can be all that they inherited, above all if
  the parent has released its copy.
- It happens beside a fork that stays, if other processes share less than they could. Those may be
  helpers that run other programs, or forks of the same program outside the family.
- It can happen if a newer process outside the family is a fork of the same program, since that may
  be any worker's detached fork.
- /proc doesn't show how a child that has called exec or gone was started. So it still happens to a
  worker that runs commands, if:
  - it starts them by a real fork, has a fork beside them, or any fork of its program has detached;
  - one can't be started, and is caught exiting with no exec, as a fork would be;
  - the parent has released or rewritten its copy, and the worker's commands are enough to explain
    those pages' users, as one is with two workers;
  - its share of the inherited pages is above the parent's by more than all its private memory, as
    it can be if the parent has released them, or if it's small and others fork between the reads.

Some common memory is charged to workers:
- A common segment that only one worker has touched so far is taken for that worker's, if another
  worker doesn't map it or has a segment of its own.
- Two common segments of one size are taken for workers' buffers, if they're in swap and no worker
  has a page of them in memory.
- A file that all the workers read is charged in part to each, if they map its parts in different
  orders.
- If one map of the parent's takes in both the slices and a table of its own, the table's pages are
  charged to slices that have room for them. The cautious end also leaves room for them once.

Some memory is paid for twice:
- /proc doesn't say which swapped pages are shared. Those that a fork left shared are paid for once,
  and the members pay their shares too. Some of one member's private swap may count twice as well.
- What a worker shares with a fork that wasn't read can also be paid for once, if it's in swap or in
  a copy of a file. It's all in the worker's peak, but only its own share shows as "in swap".
- A segment that changes hands during a watch can be in both a worker's peak and what's paid once.
- If both the parent and a service map all of a sliced segment, the cautious end leaves room once
  for its spare slices, as well as for each new worker's.
- If a service maps only a part of the parent's segment, from another place, the pages that both
  have touched are paid for one and a half times, or twice in swap.
- Two maps of one member's that partly overlap are added up. Where workers' maps overlap, most of
  the swap there is paid for once, as well as by their shares.
- On a file system whose device isn't a disk, such as btrfs or overlayfs, a file is paid for under
  each of its paths.

### There's no answer though there could be
- Steady workers whose memory swings slowly or widely, as under a garbage collector, can be called
  climbing in a short watch. A longer watch helps.
- A worker's one request can pass for climbing, if only the last sample catches it.
- The memory of jobs and commands comes and goes, as does the doubt about forks that can't be read.
  In some watches that passes for climbing.
- A threaded helper, such as java, node or go, that exits while it's read can be reported as one
  that can't be inspected. That keeps its worker out of the average, and can leave none settled.
- A single worker, or just one that can be inspected, can't show whether a segment that it shares
  with the parent is its buffer. So there's no number if no sample holds two settled workers, and in
  some sample the segments paid for once, with their room to fill, come to more than a tenth of the
  largest settled peak. The report says so. Watch at least two workers.

### The answer can be too high or too low
- What a newborn maps and touches counts as any worker's does, and a gap's can't be seen. So either
  can change whose a segment is taken to be, for the samples that it's in.
- Nothing says whose a detached fork is. Where a worker's own pages lie among inherited ones, each
  worker is taken to have an even part of those forks.
- A child that /proc hides throughout has no name, so only its pid can make it a service. Otherwise
  it's charged as a worker, whatever it really needs.
- A replay uses the readings as they were saved. A file from an older version of `room` keeps that
  version's mistakes, such as a restarted app that has its old shell's age.

### The answer is right, but slow
- A watch takes minutes where many workers each map a thousand blocks of one pool.
