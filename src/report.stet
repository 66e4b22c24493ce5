// Puts a forecast into words, with its evidence first and its answer last.
import printf
import unicode
import ./forecast { Estimate, Forecast, Range }
import ./history { Standing, Track, Child }
import ./naming { Who }
import ./recording { Ending, Gap, Recording, Sample }
import ./trend
import ./units { Kib, WorkerCount }

pub fn text(recorded: Recording, found: Forecast, budget: Kib, named: [Who] = []) -> Text {
  samples = recorded.samples
  sections: List<Text> = [
    overview(samples, found.parent)
      + gap_warning(samples)
      + ending_text(recorded.ending)
      + unmatched(named, found.children)
      + division_warning(recorded, found.children),
    child_table(found.children),
    gap_list(samples, found.children),
    match found.answer {
      :steady(range) =>
        "{arithmetic(range, found.children, budget)}\n{verdict(range, found.children)}"
          + allowance(range, found.children, recorded.wanted_workers)
      :climbing => climbers(found)
      :no_settled_worker => why_none_settled(found.children, recorded.warm_up_ms)
      :unsettled_service => unsettled_service(found.children)
      :lone_worker =>
        "No answer: one worker can't show whose its shared segments are. Watch at least two.\n"
      :parent_unmeasured =>
        "No answer: the parent wasn't measured {trend.min_readings} times after its warm-up, so "
          + "what the family pays once isn't known.\n"
    },
  ]
  sections.filter(section => not section.is_empty()).join("\n")
}

fn overview(samples: [Sample], parent: Track) -> Text {
  last = samples[samples.size - 1]
  shared = last.shared.inherited_kib + last.shared.files_kib + last.shared.segments_kib
  private = last.parent.private_kib + last.workers.sum(child => child.private_kib)
  count = samples.size.with_noun("sample", "samples")
  """
    The family of {label(parent)}: {count} over {last.at_ms.float_seconds().to_fixed(1)}s.
    At the end, its resident sizes added up to {size(last.resident_kib)}.
    It was using {size(shared)} of shared memory and {size(private)} of private, swap included.

    """
}

fn gap_warning(samples: [Sample]) -> Str {
  last = samples[samples.size - 1]
  gaps = last.parent.gaps + last.workers.flat_map(child => copy child.gaps)
  if gaps.all(gap => gap.reason is :exited) { return "" }
  "Those totals leave out memory that couldn't be inspected.\n"
}

table ending_text(ending: Ending) -> Str {
  :finished      => ""
  :interrupted   => "The census was interrupted, so it ended early.\n"
  :parent_exited => "The parent exited, so the census ended early.\n"
}

fn unmatched(named: [Who], children: [Child]) -> Text {
  Set.of(named)
    .filter(
      who => not children.any(child => naming.matches(who, child.track.pid, child.track.name))
    )
    .map(who => "No child matches --service {printf.replace_control_chars(who)}.\n")
    .join("")
}

fn division_warning(recorded: Recording, children: [Child]) -> Str {
  is_as_watched = children.all(child => child.is_service == child.track.is_among(recorded.services))
  has_segments =
    recorded.samples.any(sample => sample.shared.segments_kib + sample.shared.unfilled_kib > 0)
  if is_as_watched or not has_segments { return "" }
  "Segments stay as the watch divided them. Watch again with these services to be sure.\n"
}

table standing_text(standing: Standing, is_service: Bool) -> Str {
  :settled  | false => "settled"
  :settled  | true  => "service"
  :climbing | false => "still climbing"
  :climbing | true  => "service, still climbing"
  :warming  | false => "not warmed up, so not averaged"
  :warming  | true  => "service, not warmed up"
  :gap      | false => "gap, so not averaged"
  :gap      | true  => "service, gap"
}

fn child_table(children: [Child]) -> Text {
  if children.is_empty() { return "" }

  var rows: List<List<Text>> = [["PID", "Worker", "Private peak", "Of it in swap", "Standing"]]
  for Child { track, is_service, standing } in children {
    was_read = not track.readings.is_empty()
    rows.push([
      "{track.pid}",
      track.name,
      if was_read { size(track.peak) } else { "unknown" },
      if was_read { size(track.swapped_at_peak) } else { "unknown" },
      "{standing_text(standing, is_service)}{if track.is_running { "" } else { " (gone)" }}",
    ])
  }

  unicode.format_table(rows, [:right, :left, :right, :right])
}

fn gap_list(samples: [Sample], children: [Child]) -> Text {
  services = Set.of(
    children.filter(child => child.is_service).map(child => (child.track.pid, child.track.started))
  )
  var counts = Map<Text, Int>()
  for sample in samples {
    for gap in sample.parent.gaps { counts.increment("parent {gap.pid} {gap.reason.text}") }
    for child in sample.workers {
      for gap in child.gaps {
        role = if services.has((child.pid, child.started)) { "service" } else { "worker" }
        counts.increment(describe_gap(gap, role, child.pid))
      }
    }
  }

  counts.map((gap, count) => "Gap in {count} of {samples.size} samples: {gap}.\n").join("")
}

fn describe_gap(gap: Gap, role: Str, child: Int) -> Text {
  who = if gap.pid == child { "{role} {child}" } else { "helper {gap.pid} of {role} {child}" }
  "{who} {gap.reason.text}"
}

fn arithmetic(range: Range, children: [Child], budget: Kib) -> Text {
  running = running_count(children).with_noun("running worker", "running workers")
  has_services = children.any(child => child.is_service)
  var rows: List<List<Text>> = [
    ["In KiB", "Cautious", "Hopeful"],
    row(range, "  Budget", _ => budget),
    row(range, "- Once: the parent's private memory", end => end.once.parent),
    row(range, "- Once: pages shared since a fork", end => end.once.inherited),
    row(range, "- Once: programs, libraries and files", end => end.once.files),
    row(range, "- Once: shared memory segments", end => end.once.segments),
    row(range, "- Once: room for those segments to fill", end => end.once.unfilled),
  ]
  if has_services {
    rows.push(row(range, "- Once: services", end => end.services))
  }

  rows += [
    row(range, "- {running}", end => end.running),
    row(range, "= Room left", end => end.room),
    row(range, "/ What each worker adds", end => end.each),
    row(range, "= More workers, rounded down", end => end.more),
  ]
  largest = forecast.largest_full_peak(children)
  which = if largest > forecast.largest_peak(children) { "with its buffers full" } else { "seen" }
  peak = "the largest peak {which}, {largest.with_commas()} KiB"
  settled = children.count(child => child.is_settled_worker())
  shown = unicode.format_table(rows, [:left, :right, :right]) + """

    Cautious: each adds {peak}, plus {forecast.margin_percent}%.
    Hopeful: each adds the average peak of {settled.with_noun("settled worker", "settled workers")}.
    A running worker is charged that much, or its own peak if that's more.

    """
  if not has_services { return shown }
  "{shown}Services are charged their peaks, with full buffers and {forecast.margin_percent}% more "
    + "at the cautious end.\n"
}

fn row(range: Range, title: Str, amount: fn(Estimate) -> Int) -> List<Text> {
  [title, amount(range.cautious).with_commas(), amount(range.hopeful).with_commas()]
}

fn verdict(range: Range, children: [Child]) -> Text {
  Range { cautious, hopeful } = range
  if hopeful.room < 0 {
    return "No room for more workers: the budget is already {size(-hopeful.room)} short.\n"
  }

  if hopeful.more == 0 { return "No room for more workers.\n" }

  noun = if hopeful.more == 1 { "worker" } else { "workers" }
  room = "Room for {span(cautious.more, hopeful.more)} more {noun}"
  running = running_count(children)
  if cautious.room < 0 {
    "{room}, but at the cautious end the budget is already {size(-cautious.room)} short.\n"
  } else {
    "{room}, which makes {span(running + cautious.more, running + hopeful.more)} in all.\n"
  }
}

fn allowance(range: Range, children: [Child], wanted: WorkerCount?) -> Text {
  count = wanted else return ""
  workers = count.with_noun("worker", "workers")
  cautious = range.cautious.allowance(children, count).with_commas()
  hopeful = range.hopeful.allowance(children, count).with_commas()
  "For {workers} in all, allow {cautious} MiB ({hopeful} MiB at the hopeful end).\n"
}

fn climbers(found: Forecast) -> Text {
  var lines = ""
  if found.parent.is_climbing() { lines += growth("Parent", found.parent) }
  for child in found.children {
    role = if child.is_service { "Service" } else { "Worker" }
    if child.is_climbing() { lines += growth(role, child.track) }
  }

  "{lines}No steady answer exists yet: private memory is still climbing.\n"
}

fn growth(role: Str, track: Track) -> Text {
  readings = track.judged_readings()
  (from, to) = trend.largest_rise(readings)
  (low, high) = (readings[from].with_commas(), readings[to].with_commas())
  "{role} {label(track)} went from {low} KiB to {high} KiB.\n"
}

fn why_none_settled(children: [Child], warm_up: Duration) -> Text {
  workers = children.filter(child => not child.is_service)
  if workers.is_empty() { return "No answer: the parent has no workers to measure.\n" }
  if workers.all(worker => worker.standing is :gap) {
    return "No answer: no worker could be measured without a gap.\n"
  }

  "No steady answer exists yet: no worker has had {trend.min_readings} readings since its "
    + "warm-up of {warm_up}.\n"
}

fn unsettled_service(children: [Child]) -> Text {
  first = children.first_where(child => child.has_unknown_cost()) else panic("that's the answer")
  "No answer: service {label(first.track)} isn't settled, so its cost isn't known.\n"
}

fn running_count(children: [Child]) -> Int { children.count(child => child.is_running_worker()) }

// A process chooses its own name, which may hold escape codes.
fn label(track: Track) -> Text {
  "{printf.replace_control_chars(track.name)} (pid {track.pid})"
}

fn span(low: Int, high: Int) -> Text {
  if low == high { low.with_commas() } else { "{low.with_commas()} to {high.with_commas()}" }
}

fn size(kib: Int) -> Text { "{(F64(kib) / 1024.0).to_fixed(1).with_commas()} MiB" }
