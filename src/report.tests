import ./tests/made_up { called, family, missed, worker }
import ./procfs { GapReason }
import ./recording { Member }

fn report(samples: [Sample], budget: Kib = 1_000_000, ending: Ending = :finished) -> Text {
  recorded = Recording { ending, samples }
  text(recorded, forecast.of(samples, budget, warm_up: 1m), budget)
}

fn last_line(samples: [Sample], budget: Kib = 1_000_000) -> Text {
  report(samples, budget).lines().last() else panic("a report is never empty")
}

const pair: List<Member> = [worker(1, 10_000), worker(2, 20_000)]

test "a report has the workers, the gaps, the arithmetic and the answer" {
  var samples = family(at => [
    worker(1, 10_000),
    Member { ..worker(2, 20_000), swapped_kib: 5120, gaps: [Gap { pid: 9, reason: :exited }] },
    worker(3, 100, age: 1s),
    missed(4, :denied),
    if at == 9 { missed(5, :exited) } else { worker(5, 1024) },
  ])
  samples[9].resident_kib = 512_000
  samples[9].shared.segments_kib = 3000
  samples[9].shared.unfilled_kib = 7000
  samples[0].parent = missed(100, :unreadable)
  expect report(samples) == """
    The family of server (pid 100): 10 samples over 18.0s.
    At the end, its resident sizes added up to 500.0 MiB.
    It was using 90.8 MiB of shared memory and 39.2 MiB of private, swap included.
    Those totals leave out memory that couldn't be inspected.

    PID  Worker  Private peak  Of it in swap  Standing
      1  worker       9.8 MiB        0.0 MiB  settled
      2  worker      19.5 MiB        5.0 MiB  settled
      3  worker       0.1 MiB        0.0 MiB  not warmed up, so not averaged
      4  worker       unknown        unknown  gap, so not averaged
      5  worker       1.0 MiB        0.0 MiB  gap, so not averaged (gone)

    Gap in 1 of 10 samples: parent 100 can't be inspected: its memory map is empty or unreadable.
    Gap in 10 of 10 samples: helper 9 of worker 2 exited before it could be read to the end.
    Gap in 10 of 10 samples: worker 4 can't be inspected: permission denied.
    Gap in 1 of 10 samples: worker 5 exited before it could be read to the end.

    In KiB                                    Cautious    Hopeful
      Budget                                 1,000,000  1,000,000
    - Once: the parent's private memory         10,000     10,000
    - Once: pages shared since a fork           70,000     70,000
    - Once: programs, libraries and files       20,000     20,000
    - Once: shared memory segments               3,000      3,000
    - Once: room for those segments to fill      7,000          0
    - 4 running workers                         88,000     65,000
    = Room left                                802,000    832,000
    / What each worker adds                     22,000     15,000
    = More workers, rounded down                    36         55

    Cautious: each adds the largest peak seen, 20,000 KiB, plus 10%.
    Hopeful: each adds the average peak of 2 settled workers.
    A running worker is charged that much, or its own peak if that's more.

    Room for 36 to 55 more workers, which makes 40 to 59 in all.

    """
}

type Missed = parent | worker | helper
data Miss { who: Missed, reason: GapReason, is_in_last: Bool }

test "the totals come with a warning just if they miss live memory" (
  misses: [Miss],
  ending: Ending,
) {
  var samples = family(_ => pair)
  for Miss { who, reason, is_in_last } in misses {
    edit sample = samples[if is_in_last { 9 } else { 8 }]
    match who {
      :parent => sample.parent.gaps.push(Gap { pid: 100, reason })
      :worker => sample.workers[0].gaps.push(Gap { pid: 1, reason })
      :helper => sample.workers[1].gaps.push(Gap { pid: 9, reason })
    }
  }

  warning = "Those totals leave out memory that couldn't be inspected."
  is_short = misses.any(miss => miss.is_in_last and miss.reason is :denied | :hidden | :unreadable)
  expect report(samples, ending: ending).lines().find(warning) == if is_short { 3 } else { none }
}

test "the cautious end takes the reading that's largest with its buffers full" {
  printed = report(family(at => [
    worker(1, 61_440),
    if at == 0 {
      Member { ..worker(2, 51_200), unfilled_kib: 20_480 }
    } else {
      Member { ..worker(2, 14_336), unfilled_kib: 28_672 }
    },
  ]))
  expect printed.contains(
    "\nCautious: each adds the largest peak with its buffers full, 71,680 KiB, plus 10%.\n"
  )
  expect column(printed, 0)[6..] == [157_696, 742_304, 78_848, 9]

  as_seen =
    report(family(at => [worker(1, 61_440), worker(2, if at == 0 { 51_200 } else { 14_336 })]))
  expect printed.cut_text("In KiB").0 == as_seen.cut_text("In KiB").0
  expect column(printed, 1) == column(as_seen, 1)
}

test "room that doesn't raise the largest peak changes nothing, even if it grows" {
  samples = family(at => [
    worker(1, 61_440),
    Member { ..worker(2, 32_768), unfilled_kib: Kib(19_672 + 1000 * at) },
  ])
  expect report(samples) == report(family(_ => [worker(1, 61_440), worker(2, 32_768)]))
}

test "a tight budget is put plainly" {
  samples = family(_ => pair)
  expect last_line(samples, 100_000)
    == "No room for more workers: the budget is already 34.2 MiB short."
  expect last_line(samples, 140_000) == "No room for more workers."
  expect last_line(samples, 150_000) == "Room for 0 to 1 more worker, which makes 2 to 3 in all."
  expect last_line(family(_ => List.filled_by(20, at => worker(units.Pid(at + 1), 1000))), 121_000)
    == "Room for 0 to 1 more worker, but at the cautious end the budget is already 1.0 MiB short."
}

test "a climbing family gets names, and no arithmetic" {
  printed = report(family(at => pair + [worker(3, 1000 + 100 * at)]))
  expect printed.ends_with("""
    Worker worker (pid 3) went from 1,000 KiB to 1,900 KiB.
    No steady answer exists yet: private memory is still climbing.

    """)
  expect not printed.contains("Room")
}

test "a climbing parent is named" {
  var samples = family(_ => pair)
  for at in 0..samples.size { samples[at].parent.private_kib += 100 * at }
  expect report(samples).contains("\nParent server (pid 100) went from 10,000 KiB to 10,900 KiB.\n")
}

test "each lack of evidence has its own words" {
  expect last_line(family(_ => [])) == "No answer: the parent has no workers to measure."
  expect last_line(family(_ => [missed(1, :denied)]))
    == "No answer: no worker could be measured without a gap."
  expect last_line(family(_ => [worker(1, 10, age: 1s)]))
    == "No steady answer exists yet: no worker has had 5 readings since its warm-up of 60s."

  var samples = family(_ => pair)
  for edit sample in samples { sample.parent = missed(100, :denied) }
  expect last_line(samples).starts_with("No answer: the parent wasn't measured 5 times")
}

test "one readable worker with a large segment gets a line in place of the arithmetic" {
  var samples = family(_ => [worker(11, 10_240), missed(12, :denied), worker(13, 1024, age: 1s)])
  for edit sample in samples { sample.shared.segments_kib = 32_768 }
  expect report(samples).ends_with("""
    Gap in 10 of 10 samples: worker 12 can't be inspected: permission denied.

    No answer: one worker can't show whose its shared segments are. Watch at least two.

    """)
}

test "a process's name can't reach the terminal as an escape code" {
  var samples = family(at => [Member { ..worker(1, 1000 * at), name: "\u{1b}[2J" }])
  for edit sample in samples { sample.parent.name = "\u{1b}[2J" }
  expect not report(samples).contains("\u{1b}")
}

fn mib(amounts: [Int]) -> List<Int> { amounts.map(amount => amount * 1024) }

// Reports on a family whose one worker has these readings.
fn report_on(readings: [Int]) -> Text {
  report(family(at => [worker(1, readings[at])], count: readings.size))
}

// It's busy twice, and in between comes back to this many KiB above where it began.
fn back_to(above: Int) -> List<Int> {
  mib([100, 110]) + List.filled(6, 102_400 + above) + mib([110])
}

test "a worker that comes and goes from its resting size is settled, at its peak" {
  busy: List<List<Int>> = [
    mib([100, 110, 100, 100, 100, 100, 100, 100, 110]),
    mib([100, 100, 100, 100, 110, 100, 100, 100, 110, 110, 110, 100]),
    back_to(204),
  ]
  printed = report_on(busy[each(0..3)])
  expect printed.contains("  1  worker     110.0 MiB        0.0 MiB  settled\n")
  expect printed.ends_with("Room for 6 more workers, which makes 7 in all.\n")
}

fn climbed(from: Str, to: Str) -> Text {
  "\nWorker worker (pid 1) went from {from} KiB to {to} KiB.\n"
    + "No steady answer exists yet: private memory is still climbing.\n"
}

test "a worker is climbing if it has never come back, has stayed away or keeps rising" {
  to_110 = climbed("102,400", "112,640")
  expect report_on(back_to(205)).ends_with(to_110)
  expect report_on(mib([100, 100, 100, 100, 100, 100, 100, 100, 110])).ends_with(to_110)
  expect report_on(mib([100, 110, 100, 100, 100, 100, 100, 110, 110, 110, 110, 110]))
    .ends_with(to_110)
  expect report_on(mib([100, 103, 100, 100, 100, 100, 102, 104, 106]))
    .ends_with(climbed("102,400", "108,544"))
}

test "the evidence for climbing isn't a fall, though the first reading was the highest" {
  expect report_on(mib([900, 100, 101, 102, 103, 104, 105, 106, 107]))
    .ends_with(climbed("102,400", "109,568"))
}

test "of equal rises, the one that ends first is given" {
  expect report_on(mib([200, 207, 100, 101, 102, 103, 104, 105, 107]))
    .ends_with(climbed("204,800", "211,968"))
}

test "a rise during the warm-up isn't given, unless it's a newborn that's climbing" {
  readings = mib([1, 900, 100, 101, 102, 103, 104, 105, 106, 107])
  expect report(family(at => [worker(1, readings[at], age: 56s + 2s * at)]))
    .ends_with(climbed("102,400", "109,568"))
  expect report(family(at => [worker(1, readings[at], age: 2s * at), worker(2, 1000)]))
    .ends_with(climbed("1,024", "921,600"))
}

test "whoever is called climbing is shown to have risen" (readings: [u16; 9], is_parent: Bool) {
  var samples = family(at => [worker(1, if is_parent { 1000 } else { readings[at] })], count: 9)
  if is_parent {
    for at in 0..9 { samples[at].parent.private_kib = readings[at] }
  }

  for line in report(samples).lines().filter(line => line.contains("went from")) {
    [from, to] = line.replace(",", "").words().filter_map(word => word.to_int())
      else panic("it has two amounts")
    expect to - from > 64
  }
}

test "a worker's growth is judged alike, with or without a denied helper" (readings: [u16; 9]) {
  [whole, partial] = [0, 1].map(count => {
    gaps = List.filled(count, Gap { pid: 9, reason: :denied })
    printed = report(family(at => pair + [Member { ..worker(3, readings[at]), gaps }], count: 9))
    printed.lines().filter(line => line.contains("went from")).join("\n")
  }) else panic("there are two")

  expect partial == whole
}

// Returns the whole numbers in a line.
fn figures_in(line: Str) -> List<Int> {
  line.replace(",", "").words().filter_map(word => word.to_int())
}

// Returns one end's column of the arithmetic, from the budget down to the answer.
fn column(printed: Str, end: Size) -> List<Int> {
  rows = printed.lines()
    .filter(line => ["  Budget", "- ", "= ", "/ "].any(sign => line.starts_with(sign)))
  rows.map(line => figures_in(line).last_items(2)[end])
}

test "the printed arithmetic works out, and gives the printed answer" (
  peaks: [u16; 3],
  once: [u16; 4],
  budget: u32,
) {
  var samples =
    family(_ => [worker(1, peaks[0]), worker(2, peaks[1]), worker(3, peaks[2], age: 1s)])
  samples[4].shared = recording.Shared {
    inherited_kib: 70_000 + Int(once[0]),
    files_kib: 20_000 + Int(once[1]),
    segments_kib: once[2],
    unfilled_kib: once[3],
  }

  kib = Kib(Int(budget) % 1_000_000 + 100_000)
  printed = report(samples, kib)
  more = [0, 1].map(end => {
    [shown_budget, parent, inherited, files, segments, unfilled, running, room, cost, fit] =
      column(printed, end) else panic("it has ten rows")
    expect (shown_budget, parent, inherited, files, segments)
      == (kib, 10_000, 70_000 + Int(once[0]), 20_000 + Int(once[1]), Int(once[2]))
    expect unfilled == if end == 0 { Int(once[3]) } else { 0 }
    expect running >= 3 * cost
    expect room == kib - parent - inherited - files - segments - unfilled - running
    expect fit == max(room, 0) / cost
    fit
  })

  answer = last_line(samples, kib)
  if more[1] == 0 {
    expect answer.starts_with("No room for more workers")
  } else {
    expect figures_in(answer.cut_text(" more ").0)
      == if more[0] == more[1] { more[..1] } else { more[..] }
  }
}

fn report_naming(named: [Who], samples: [Sample], ending: Ending = :finished) -> Text {
  text(Recording { ending, samples }, forecast.of(samples, 1_000_000, 1m, named), 1_000_000, named)
}

test "the lines on naming end the first paragraph, and change nothing else" {
  var samples = family(_ => pair + [missed(3, :denied)])
  samples[2].shared.unfilled_kib = 4
  line = "No child matches --service log.\n"
  expect report_naming(["log", "log"], samples) == report(samples).replace("\nPID", "{line}\nPID")
  expect not report_naming(["\u{1b}[2J"], samples).contains("\u{1b}")
  expect report_naming(["log", "2"], samples, :interrupted).lines()[3..8].join("\n") == """
    Those totals leave out memory that couldn't be inspected.
    The census was interrupted, so it ended early.
    No child matches --service log.
    Segments stay as the watch divided them. Watch again with these services to be sure.

    """
}

test "a helper's gap names its service" {
  job = Member { ..called("job", worker(3, 0)), gaps: [Gap { pid: 9, reason: :exited }] }
  printed = report_naming(["job"], family(_ => pair + [job]))
  expect printed.contains("samples: helper 9 of service 3 exited before")
  expect printed.contains("\n- Once: services ")
}

test "a service doesn't change why no worker has settled" {
  expect report_naming(["2"], family(_ => [missed(1, :denied), worker(2, 10)]))
    .ends_with("No answer: no worker could be measured without a gap.\n")
}

test "a report with no answer gives no figure for a count of workers" {
  var samples = match each(0..5) {
    0 => family(at => pair + [worker(3, 1000 + 100 * at)])
    1 => family(at => pair + [called("job", worker(3, 1000 + 100 * at))])
    2 => family(_ => [worker(1, 10, age: 1s)])
    3 => family(_ => pair + [called("job", missed(3, :denied))])
    else => family(_ => [pair[0]])
  }

  samples[0].shared.segments_kib = 9000
  found = forecast.of(samples, 1_000_000, 1m, ["job"])
  plain = Recording { ending: :finished, services: ["job"], samples }
  expect found.answer is not :steady(_)
  expect text(Recording { ..plain, wanted_workers: 20 }, found, 1_000_000)
    == text(plain, found, 1_000_000)
}
