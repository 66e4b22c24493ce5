# Notes

## Open questions
None.

## Rules that must always hold
1. Shared pages are never charged in full to every worker. Memory that my workers use together is
   paid for once, and memory that each new worker needs for itself is charged to each worker.
   What they share with the parent is paid for once, though they keep running commands. Forking
   doesn't hide a worker's own memory, even inherited pages that it has rewritten, whether its forks
   stay, exit or detach.
2. The workers that I'm told will fit do fit in my budget, by the arithmetic that I'm shown.
   Those at the cautious end still fit when the buffers that they share with the parent or a
   service fill.
3. A newborn worker never makes the forecast look better, even under an old shell.
4. Memory that's been swapped out never makes the forecast look better.
5. While private memory is still climbing, I'm told that no steady answer exists, and get no number.
   That includes a leak in steps behind large requests, or beside commands that come and go.
   Memory that only comes and goes from its resting size doesn't cost me my answer.
6. A worker that exits mid-read or can't be inspected is reported as a gap, is in no average, and
   never makes the forecast look better.
7. Saved samples, given only the same budget, give me the report that the live census gave. Under
   another budget, they give the answer that it would have given.
8. A service is paid for once, never for each worker, and never left out: the workers promised at
   the cautious end fit beside all the services of any sample, each at its peak.
9. A service that's newborn, missed or swapped out never makes the forecast look better, and one
   that's climbing gets me no number.
10. If I ask about more workers than are running, each figure is the smallest whole number of MiB
    that, given as the budget, has room for at least that many in all at its end.
11. The cautious figure is never below the hopeful one, and neither falls as I ask about more
    workers.

## Other rules
- A watch saves its `--workers`, and a replay uses that unless it's given another, as rule 7 needs.
  A saved file whose count is out of range is refused.
- A report with no answer gets no line for `--workers`. It has no arithmetic to add up, and rules 5
  and 9 forbid a number while memory is climbing.
- A figure for `--workers` is printed even if it's over 1P, which can't be given as a budget.
- A service that has gone is charged the most that was seen of it, even if that's nothing.
- If a worker maps an ordinary file for writing, any map of it by the parent or a service counts as
  one for writing too, even a private one.
- A buffer's full size is what's mapped of it. If the parent or a service maps any of it, all of it
  counts.
- A WHO of digits is read as a number, so 013 is pid 13, and it picks every child that has had that
  pid. One that no pid could be just matches no child. A saved file with an empty WHO is refused.
- A watch divides each sample's segments by the names that the children have then. All else goes by
  their last seen names, including which services are added up as one name.
- A sample holds a service even if it found that the service had just exited.
- A child that /proc hides throughout has no name, so only its pid makes it a service.
- Memory that keeps coming back to rest isn't climbing, even if each peak is higher than the last.
  The forecast uses the highest so far.
- The later half of the readings begins at the middle one, or the earlier of the middle two. The
  0.2% that counts as no difference is of the lower reading.
- A running worker that can't be inspected is charged as a grown one. One that has exited by the
  last sample is charged nothing, but its peak and its climbing still count.
- A helper that has exited is listed as a gap, but doesn't keep its worker out of the average. One
  that can't be inspected does. If that's so in most of the worker's readings since its warm-up, the
  rest of it can still be found climbing. A helper whose worker has died has left the family.
- A process that calls exec while it's read is read again, up to three times in all.
- A process that's between a vfork and its exec is left out of the sample, and isn't a gap. It's
  known by having its parent's sizes, and being under a second old or having a blocked parent.
- A child whose helpers come or go while it's read is listed and read again 20 ms later, up to three
  times in all. The last reading stands, and the exits from each look are listed as gaps.
- Where /proc hides processes, the parent's hidden children are gaps, if the kernel lists children.
  Their hidden helpers go unnoticed. One that's visible just before or after is the same worker.
- A newborn worker is climbing once it has passed every settled worker and is still growing,
  unless it comes and goes. It's judged by all of its readings, even if it has fewer than five.
- A child's reading is saved with the age of the processes that hold most of it, so a replay can
  judge it by any warm-up. Samples that were saved before this rule keep the child's own age.
- Pages that an older process of the child also has are the older one's. Of the child's files and
  segments, the youngest processes are taken to hold as much as they could. Just half isn't most.
- An exec counts from the sample that first sees it. The parent's doesn't make it new.
- A parent with fewer than five readings after its warm-up gives no answer.
- Every other reason for no answer comes before a single worker's segments.
- /proc doesn't say exactly which swapped pages are private, so a worker is charged its whole
  proportional share of anonymous swap, even of pages that it inherited. Those also stay in "pages
  shared since a fork", so they count twice, and so may some of one member's private swap.
- A parent's readings count all of its anonymous pages in full, in memory or in swap.
- A file that only one member maps, or a segment that only the parent or one service maps, is that
  member's own, apart from the share that processes outside the family pay. A worker's segment is
  charged whole, even if they use it too. A library that several map is charged in full, once.
- /proc doesn't say where in a sliced segment the pages are that only the parent has touched. The
  workers' slices are charged as many of them as they have room for, but nothing from a map that
  meets no slice. Likewise, of a map that partly
  overlaps another worker's, the slice gets as many pages as fit once each overlap is taken off.
  Workers pay their proportional shares of the rest. Its swap is divided among all who map it, and
  most of that is paid for once as well.
- Pages that only a service has touched go to slices as the parent's do. Those that it shares with
  the parent or another service go to them only if they can't lie anywhere else in those maps.
- A segment that a service shares with the parent, and no worker, is paid for once with its room to
  fill. If the service maps only a slice, from another place, it has the room itself, and pages
  that both have touched are paid for one and a half times, or twice in swap.
- Another worker's wider map doesn't stop a slice from being one, if it has touched no page, or
  fewer than the slice holds.
- A member's maps of the same place in an object count once, and so does one that lies inside
  another, unless both are in a slice. Two that only partly overlap are added up.
- Whose a segment is gets decided anew in each sample. One that changes hands during a watch can be
  in both a worker's peak and what's paid once.
- A worker with forked helpers is charged the most that they could be sharing among themselves.
  That allows for forks of the same program outside the family, unless /proc hides them or they
  can't be inspected. If those share less than they could, the worker is charged too much. Pages
  written in a private copy of a file count too, though some are missed if strangers read the file.
- Where /proc can't show whether pages are shared with a worker's forks or with the rest of the
  family, they're charged to the worker. The same holds for a service.
- A child that wasn't read is taken for a command, unless its worker shows a sign of a fork: a child
  with a copy of its memory, a fork that may have detached, or shares that exceed the parent's, map
  by map, by more than all that it has private in memory. Even beside commands, pages that the
  parent lacks are the worker's if those children could be their only other users.
- A process outside the family may be a detached fork if it has a member's image and is younger than
  the parent, unless it's a fork of an older outsider. Any such one may be any worker's. Where a
  worker's pages lie among inherited ones, each worker is taken to have an even part of them.
- What a worker shares with a fork that wasn't read is in its peak even if it's in swap, but only
  its own share shows as "in swap". If that's in swap or in a copy of a file, it can be paid for
  once as well.
- Segments are known by name: /dev/shm, /dev/hugepages, System V, memfd and shared anonymous maps.
  A file that several members map for writing counts as one too, if any of it is in swap, or if just
  one worker uses it and another worker has such a file. Workers' slices of it count in any case.
  The parent and its services are one member here. Any other file gets no room to fill, even on a
  tmpfs.
- A file or a segment is one object under all of its names. The exception is a file whose device
  isn't a disk, as on btrfs or overlayfs, where two files can have one number. Each of its paths is
  paid for.
- The id of a thread other than a process's first is refused before the watch, with exit code 1.
- If the last sample has a gap other than an exit, the report says that its totals leave memory out.
- The census never counts itself.
- A watch takes at least five samples, even if that outlasts `--for`. A late sample puts off the
  next one.
- If the parent exits, the watch ends, and the forecast uses the samples from before that. SIGTERM
  and SIGHUP end it as Ctrl-C does.
- `--save` replaces its file when the watch ends, and a path that can't be written is refused before
  it begins. If the save fails at the end, the forecast is still printed, and the exit code is 1.
- A budget is from 1K to 1P, and is rounded down to a whole KiB.
