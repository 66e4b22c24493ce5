# Notes

## Open questions
None.

## Rules that must always hold
METHOD.md lists the families for which /proc doesn't show enough to keep these.

1. Shared pages are never charged in full to every worker. Memory that my workers use together is
   paid for once, and memory that each new worker needs for itself is charged to each worker.
   What they share with the parent is paid for once, though they keep running commands. Forking
   doesn't hide a worker's own memory, even inherited pages that it has rewritten, whether its forks
   stay, exit or detach.
2. The workers that I'm told will fit do fit in my budget, by the arithmetic that I'm shown. Those
   at the cautious end still fit when the buffers that they share with the parent or a service fill,
   and beside all the services of any sample, each at its peak. A service is paid for once, never
   for each worker, and never left out.
3. A worker or a service never makes the forecast look better by being newborn, even under an old
   shell, by being missed, or by having memory swapped out.
4. A worker that exits mid-read or can't be inspected is reported as a gap, and is in no average.
5. While private memory is still climbing, even a service's, I'm told that no steady answer exists,
   and get no number. That includes a leak in steps behind large requests, or beside commands that
   come and go. Memory that only comes and goes from its resting size doesn't cost me my answer.
6. Saved samples, given only the same budget, give me the report that the live census gave. Under
   another budget, they give the answer that it would have given.
7. If I ask about more workers than are running, each figure is the smallest whole number of MiB
   that, given as the budget, has room for at least that many in all at its end. For any count, the
   cautious figure is never below the hopeful one, and neither falls as I ask about more.

## Other rules
These are the ones that SPEC.md, README.md and its page METHOD.md don't give.

The command line and the report:
- A budget is from 1K to 1P, and is rounded down to a whole KiB. A figure for `--workers` is printed
  even if it's over 1P.
- A WHO of digits is read as a number, so 013 is pid 13, and it picks every child that has had that
  pid. One that no pid could be just matches no child.
- The id of a thread other than a process's first is refused before the watch, with exit code 1.
- A watch takes at least five samples, even if that outlasts `--for`. A late sample puts off the
  next one.
- If the parent exits, the watch ends, and the forecast uses the samples from before that. SIGTERM
  and SIGHUP end it as Ctrl-C does.
- `--save` replaces its file when the watch ends, and a path that can't be written is refused before
  it begins. If the save fails at the end, the forecast is still printed, and the exit code is 1.
- A saved file with an empty WHO, or a count of workers that's out of range, is refused.
- Every other reason for no answer comes before a single worker's segments.
- If the last sample has a gap other than an exit, the report says that its totals leave memory out.

Who is in a sample:
- The census never counts itself.
- A process that's between a vfork and its exec is left out, and isn't a gap.
- A process that calls exec while it's read is read again, up to three times in all. A child whose
  helpers come or go while it's read is listed and read again 20 ms later, also up to three times.
  The last reading stands, and the exits from each look are listed as gaps.
- The parent's children that /proc hides are gaps. One that's visible just before or after is the
  same child.
- A sample holds a service even if it found that the service had just exited.
- A watch divides each sample's segments anew, by the names that the children have then. All else
  goes by their last seen names, including which services are added up as one name.

Readings and their ages:
- A parent's readings count all of its anonymous pages in full, in memory or in swap.
- A child's reading is saved with the age of the processes that hold most of it, so a replay can
  judge it by any warm-up. Pages that an older process of the child also has are the older one's. Of
  the child's files and segments, the youngest processes are taken to hold as much as they could.
- An exec counts from the sample that first sees it. The parent's doesn't make it new.

Forks and commands:
- A child that wasn't read is taken for a command, unless its worker shows a sign of a fork: a child
  with a copy of its memory, a fork that may have detached, or shares that exceed the parent's, map
  by map, by more than all that it has private in memory.
- A process outside the family may be a detached fork if it has a member's image and is younger than
  the parent, unless it's a fork of an older outsider.

Files, segments and slices:
- A file or a segment is one object under all of its names. A member's maps of the same place in it
  count once, and so does one that lies inside another, unless both are in a slice.
- Segments are known by name: /dev/shm, /dev/hugepages, System V, memfd and shared anonymous maps.
  A file that several members map for writing counts as one too, if any of it is in swap, or if just
  one worker uses it and another worker has such a file. Workers' slices of it count in any case.
  The parent and its services are one member here, and if a worker maps the file for writing, any
  map of theirs counts as one for writing, even a private one.
- A file that only one member maps, or a segment that only the parent or one service maps, is that
  member's own, apart from the share that outsiders pay. A library that several map is charged in
  full, once.
- A buffer's full size is what's mapped of it. If the parent or a service maps any of it, all of it
  counts.
- A segment that a service shares with the parent, and no worker, is paid for once with its room to
  fill. If the service maps only a part, from another place, it has the room itself.
- Another worker's wider map doesn't stop a slice from being one, if it has touched no page, or
  fewer than the slice holds. Of a map that partly overlaps another worker's, the slice gets as many
  pages as fit once each overlap is taken off. Workers pay their proportional shares of the rest,
  and its swap is divided among all who map it.
- Slices are charged as many as they have room for of the pages that only the parent or only one
  service has touched, but nothing from a map that meets no slice. Pages that a service shares with
  the parent or another service go to slices only if they can't lie anywhere else in those maps.
