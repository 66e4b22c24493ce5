# Room for More Workers

`room` tells you how many more worker processes fit in a memory budget. Adding up the workers'
resident sizes gives the wrong answer, because they share much of that memory. So `room` watches a
parent process and its workers for a while, and separates what they pay for once from what each
worker adds. Then it gives a cautious range for how many more fit, and shows its arithmetic.

It runs on Linux, as root or as the user who owns the processes.

## Running it
From the top of this project, these commands build the program as tmp/main, start a made-up parent
with four workers, and watch them for ten seconds:

    stet build
    python3 examples/family.py steady --seconds 15 &
    sleep 2
    tmp/main watch $! --budget 1G --for 10s --every 500ms --warm-up 2s --save tmp/family.json

The report ends with a line like this one, though your figures may differ a little:

    Room for 30 to 33 more workers, which makes 34 to 37 in all.

The samples were saved, so you can try another budget without watching again. This also asks how
much memory a hundred workers would need:

    tmp/main replay tmp/family.json --budget 4G --workers 100

For your own server, give `watch` the pid of the workers' parent, and watch at least two workers
under real load. Each direct child of that parent counts as a worker, together with any *helpers*
that it starts. So if the workers come from a fork server, that's the parent to name.

    room watch PID --budget SIZE [--for 60s] [--every 2s] [--warm-up 60s] [--save FILE]
               [--service WHO]... [--workers N]
    room replay FILE --budget SIZE [--warm-up TIME] [--service WHO]... [--workers N]

- `--budget` is the memory for the whole family, which is the parent and all its children. 1G is
  1,024M.
- `--for` and `--every` say how long to watch, and how often to take a sample. Ctrl-C ends a watch
  early and keeps its samples.
- `--warm-up` says how old a worker must be before it's taken for fully grown.
- `--service` names a child that isn't a worker, such as a scheduler or a logger. A *service* is
  paid for once. WHO is a pid if it has only digits. Otherwise it's the child's whole name, as it
  was last seen and as the report shows it. The kernel keeps only 15 bytes of a name.
- `--workers` adds a last line with the budget to allow for N workers in all, even if they don't fit
  in `--budget`. N is from 1 to 1000000, and counts the running workers but no services. A report
  with no answer has no such line.

A replay uses the warm-up, the services and the count that were saved, unless you give others. Any
services that you give replace all the saved ones. If the file has no warm-up, it's 60s.

`python3 examples/family.py --help` lists other families to try, such as `leaking`, and
examples/forking.py has workers that fork or run commands.

## Reading the answer
This replays a saved family of four workers. One is being swapped out, one can't be inspected, and
one has only just started.

    $ tmp/main replay examples/shop.json --budget 4G
    The family of shop (pid 700): 5 samples over 60.0s.
    At the end, its resident sizes added up to 2,790.0 MiB.
    It was using 650.0 MiB of shared memory and 250.0 MiB of private, swap included.
    Those totals leave out memory that couldn't be inspected.

    PID  Worker  Private peak  Of it in swap  Standing
    701  shop        90.5 MiB        0.0 MiB  settled
    702  shop       100.0 MiB       60.0 MiB  settled
    703  shop         unknown        unknown  gap, so not averaged
    750  shop        20.0 MiB        0.0 MiB  not warmed up, so not averaged

    Gap in 5 of 5 samples: worker 703 can't be inspected: permission denied.

    In KiB                                    Cautious    Hopeful
      Budget                                 4,194,304  4,194,304
    - Once: the parent's private memory         40,960     40,960
    - Once: pages shared since a fork          614,400    614,400
    - Once: programs, libraries and files       51,200     51,200
    - Once: shared memory segments                   0          0
    - Once: room for those segments to fill          0          0
    - 4 running workers                        450,560    395,008
    = Room left                              3,037,184  3,092,736
    / What each worker adds                    112,640     97,536
    = More workers, rounded down                    26         31

    Cautious: each adds the largest peak seen, 102,400 KiB, plus 10%.
    Hopeful: each adds the average peak of 2 settled workers.
    A running worker is charged that much, or its own peak if that's more.

    Room for 26 to 31 more workers, which makes 30 to 35 in all.

The last line is the answer. **Plan on the lower number.** It's the cautious end, which supposes
that every worker grows 10% larger than the largest that was seen. The higher number is the hopeful
end, which supposes that each new worker is an average one.

The first table gives the most that each child was seen to add, and how far that can be trusted:
- A *settled* child was measured five times after its warm-up, was never missed, and isn't growing.
  Only settled workers go into the average.
- One that's *not warmed up* is a newborn, and may still grow.
- A *gap* means that it couldn't be inspected, or that it exited while it was being read.
- *Still climbing* means that its memory is growing.

The second table is the arithmetic. It starts from the budget, takes off what's paid for once and
what the running workers need, and divides the rest by what each worker adds. A *segment* there is a
block of shared memory, such as a file in /dev/shm. A common one is paid for once, and a worker's
own is in what that worker adds.

Sometimes there's no answer, and the last line says why. That happens if anyone's memory is still
climbing, if no worker has settled, if the parent wasn't measured five times after its warm-up, or
if a running service hasn't settled. It also happens if there are large segments and only one
settled worker to show whose they are.

The exit code is 0 for an answer, even "no room", and 3 if there's no answer yet. It's 1 for an
error, and 2 for a wrong command line.

**Some families get an answer that's too high or too low.** [METHOD.md](METHOD.md) has the details
of the method, and [lists every known limit](METHOD.md#limits) by which way it errs.

## What is proved and what is only tested
"Proved" means that the compiler has checked a rule for every input. The proofs cover two jobs. One
is dividing the pages among the processes, taking the kernel's counts as given. The other is working
out the answer, taking the samples as given. They don't rule out a crash.

**That a sample is true to the family is only tested.** That takes in finding the processes, reading
/proc, noticing gaps, and what the kernel's counts mean. The tests use made-up /proc files, many of
them drawn at random, and real processes. Swap, huge pages, and workers that are hidden or can't be
inspected are tried only on made-up files. The schedule, signals and the printed report are only
tested too.

### Shared memory is paid for once
It's proved that:
- What a process is charged for its private pages takes in no resident page that the kernel calls
  shared. Its own segments, and what it keeps with its forks, are added to that separately.
- What a fork left shared is paid for once. It costs the processes' shares added up, or all that one
  of them has if that's more, plus the most of it that one of them could have in swap.
- Each file and segment is paid for in full. It's paid for just once if everyone maps it from the
  same place.
- Nobody is charged for a file that another of the family maps from the same place, apart from pages
  that it has written in its own copy. The same goes for a segment, once two workers have pages of
  it in memory.

It's only tested how much of a file or a segment each process sees, and what maps that partly
overlap cost. So is the rule that running commands doesn't cost a worker what it inherited.

### Each worker pays for what it needs for itself
It's proved that:
- A process pays for its private heap, its share of the heap that's in swap, and the pages that it
  alone has written in a copy of a file. Adding up a worker and its helpers loses none of those, and
  counts none twice.
- A segment is one worker's own just as METHOD.md says, or if swap hides whose it is and there's
  another of its size. That worker is one that maps it, and pays for all that's in it.
- If two or more workers each map a part of a segment that no other worker maps, each pays for all
  that it sees in its part. This supposes that no name in /proc has a line break.
- A process's shared heap counts as kept with its forks, in a map where the parent shares nothing
  and the pages have no more users than it and those forks. That rule takes nothing from a map where
  the parent shares as much, if no fork was missed or the whole program uses each page.

It's only tested that a worker that forks ends up paying for its whole heap, since counting its
forks and telling them from commands aren't proved. It's also only tested which files count as
segments, which worker gets a segment that swap hides, and that a worker's part of a segment isn't
paid for again through a wider map of the parent's or a service's.

### The promised workers fit
It's proved that:
- The workers promised at the cautious end fit in the budget, beside what any sample paid once and
  all the services of any sample at their peaks. That's so even if they and all the running workers
  grow to the largest size seen in any worker, with the room that was measured in its buffers full.
- Those at the hopeful end fit if each adds the average peak of the settled workers.
- Each end is as many as its arithmetic allows, and the cautious one is never the higher.
- Services cost just what METHOD.md says, and never count as workers.

It's only tested how much room a buffer has left to fill, and which children `--service` picks.

### Newborns, gaps and swap don't flatter the answer
It's proved that:
- Each child is listed once, and its peak, its gaps and whether it still runs are just what the
  samples say. It's settled only if it has five measurements from after its warm-up and no gap. A
  helper that exited before it was read doesn't count as a gap.
- Given how old a child's processes are and how much each holds, a measurement is past the warm-up
  just if one of them is, and the younger ones hold at most half of it.
- Adding newborns, gaps or services to the samples raises neither end, provided that the others'
  measurements stay the same and no sample pays less once. Nor does it turn a refusal into a number,
  unless there's a single settled worker and they lower the segments that are paid for once.
- The answer doesn't depend on how much of a measurement is in swap. If two sets of samples of the
  same children both get a range, and one is nowhere lighter, neither of its ends is higher.

In a live family, a newborn or a gap can change whose a segment is taken to be, and what that does
is only tested. So are noticing an exec, and how much of a child's memory each of its processes
holds. That swapping pages out makes no sample lighter is only tested, on families whose workers
have no helpers, where one process uses all the shared swap and no segment changes hands.

### There's no number while memory is climbing
It's proved that:
- There's a number just when nobody is found climbing, and none of the other reasons under "Reading
  the answer" applies.
- Memory that keeps coming back to its resting size, as METHOD.md defines that, is never called
  climbing.
- Other memory is judged once it has five measurements from after its warm-up. If it hasn't fallen
  since the middle one, it's climbing just if it has grown since then by more than 0.2% and 64 KiB.
  If it has fallen, it's climbing at least where METHOD.md says that its ups and downs explain
  nothing, or that it leaks in steps.
- Measurements that missed only helpers are judged in the same way, if there are at least five and
  they outnumber the complete ones.
- The two measurements that are picked as evidence make the largest rise.

Telling any other leak from noise or a sawtooth is only tested.

### The budget for N workers is enough
Wherever there's a range, it's proved that:
- Each figure is the sum that METHOD.md gives, rounded up to a whole MiB. If N is more than are
  running, it's the smallest such budget that has room for N in all at its end.
- The cautious figure is never below the hopeful one, and neither falls as N rises.
- Newborns, gaps, services and heavier samples lower neither figure, on the same terms as above.

Reading and printing the count are only tested.

### A replay gives the live answer
It's proved that saved samples decode to just what was encoded. Writing the file, and that a replay
prints the live report, are only tested.

Two things are checked as the program runs. A figure in /proc or in a saved file that's out of range
is refused, and an overflow stops the program, so neither turns into a wrong answer.
