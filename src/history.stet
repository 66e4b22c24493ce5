// Follows each member through the samples, and decides how far its readings can be trusted.
import ./evidence
import ./naming { Who }
import ./recording { Identity, Member, Sample }
import ./trend
import ./units { Kib, Pid }

// How far a child's readings can be trusted, whether it's a worker or a service.
pub type Standing =
  | settled  // Warm, steady and never missed.
  | climbing
  | warming  // Too few readings since its warm-up to judge it by.
  | gap      // It was missed at least once.

pub data Track {
  pid: Pid,
  started: Size,
  name: Text = "",
  peak: Kib = 0,  // The most that it was seen to add, even as a newborn or in a partial reading.
  swapped_at_peak: Kib = 0,
  full_peak: Size = 0,               // The peak, if each reading is taken with its buffers full.
  readings: List<Int> = [],          // Only the complete ones.
  warm_readings: List<Int> = [],     // Those of them that were taken after its warm-up.
  partial_readings: List<Int> = [],  // Those since its warm-up that missed only helpers.
  has_gap: Bool = false,
  is_running: Bool = false,  // As of the last sample.
} where peak <= full_peak

pub data Child { track: Track, is_service: Bool, standing: Standing }

pub fn Child.is_climbing(self) -> Bool { @standing is :climbing }

// Only these go into the average.
pub fn Child.is_settled_worker(self) -> Bool { @standing is :settled and not @is_service }

pub fn Child.is_running_worker(self) -> Bool { @track.is_running and not @is_service }

// It's a running service that may yet turn out to need more than it has been seen to.
pub fn Child.has_unknown_cost(self) -> Bool {
  @track.is_running and @is_service and @standing is not :settled
}

// Returns every child that was seen, in the order that they appeared.
pub fn children(samples: [Sample], warm_up: Duration, named: [Who] = []) -> List<Child> {
  claim are_tracks_of(result.map(child => child.track), samples, warm_up)

  claim every child in result {
    child.is_service == naming.picks(named, child.track.pid, child.track.name)
  }

  claim every child in result {
    (child.standing is :settled)
      == (not child.track.has_gap
        and child.track.warm_readings.size >= 5
        and not child.track.is_climbing())
  }

  // Only a newborn worker's standing depends on the others, and then only on the settled workers.
  claim every child in result {
    child.is_climbing()
      == (child.track.is_climbing()
        or (not child.is_service and any other in result {
          is_largest_settled(other, result) and child.track.is_outgrowing(other.track.peak)
        }))
  }

  claim every child in result {
    if child.track.is_climbing() { child.is_climbing() }
  }

  // No child that comes and goes from its resting size is climbing, not even a newborn.
  claim every child in result {
    if trend.comes_and_goes(child.track.judged_readings()) { not child.is_climbing() }
  }

  all = tracks_in(samples, warm_up)
  settled_peak = all
    .filter(track => not track.is_among(named) and track.standing() is :settled)
    .map(track => track.peak)
    .max()
  judged = all.map(track => {
    is_service = track.is_among(named)
    has_outgrown = not is_service and settled_peak is some(peak) and track.is_outgrowing(peak)
    Child { track, is_service, standing: if has_outgrown { :climbing } else { track.standing() } }
  })

  prove every at, child in judged {
    child.track == all[at]
      and child.is_settled_worker()
        == (not all[at].is_among(named) and all[at].standing() is :settled)
  }

  prove every other in judged {
    if other.is_settled_worker() { settled_peak is some(peak) and other.track.peak <= peak }
  }

  prove if settled_peak is some(peak) {
    any other in judged { other.is_settled_worker() and other.track.peak == peak }
  }

  judged
}

fn tracks_in(samples: [Sample], warm_up: Duration) -> List<Track> {
  claim are_tracks_of(result, samples, warm_up)

  var tracks = Map<Identity, Track>()
  for index, sample in samples {
    invariant keeps_up(tracks, evidence.all_sightings(samples[..index]), warm_up)
    invariant every who, track in tracks {
      track.is_running == (index == samples.size and evidence.is_running(samples, who))
    }

    is_last = index == samples.size - 1
    for at, member in sample.workers {
      invariant keeps_up(
        tracks,
        evidence.all_sightings(samples[..index]) + sample.workers[..at],
        warm_up,
      )
      invariant every who, track in tracks {
        track.is_running == (is_last and evidence.is_alive_in(sample.workers[..at], who))
      }

      spec seen = evidence.all_sightings(samples[..index]) + sample.workers[..at]
      blank = Track { pid: member.pid, started: member.started }
      edit track = tracks.get_or_insert((member.pid, member.started), blank)
      spec was = track
      prove follows(was, evidence.sightings(seen, (member.pid, member.started)), warm_up)
      track.observe(member, member.private_kib, warm_up)
      if member.lacks_only_helpers() and member.age_ms >= warm_up {
        track.partial_readings.push(member.private_kib)
      }

      if is_last and not member.has_exited() { track.is_running = true }
      prove follows(
        track,
        evidence.sightings(seen, (member.pid, member.started)) + [member],
        warm_up,
      )
      prove keeps_up(tracks, seen + [member], warm_up)
      prove seen + [member] == evidence.all_sightings(samples[..index]) + sample.workers[..at + 1]
    }
  }

  tracks.values()
}

// Each fork turns the parent's private pages into inherited ones, so its readings count both. A
// parent that keeps forking would otherwise never be seen to leak.
pub fn parent(samples: [Sample], warm_up: Duration) -> Track {
  require samples.size > 0

  claim result.warm_readings == evidence.parent_readings(samples, warm_up)
  claim result.partial_readings.size == 0

  var track = Track { pid: samples[0].parent.pid, started: samples[0].parent.started }
  for sample in samples {
    track.observe(sample.parent, sample.parent.private_kib + sample.parent_inherited_kib, warm_up)
  }

  track
}

fn Track.observe(edit self, member: Member, reading: Int, warm_up: Duration) {
  // A reading from a newborn, or one with a gap in it, is never taken for a warm one.
  claim @warm_readings
    == if evidence.is_warm(member, warm_up) {
      old @warm_readings + [reading]
    } else {
      old @warm_readings
    }

  claim @has_gap == (old @has_gap or not evidence.is_complete(member))
  claim @peak == max(old @peak, member.private_kib)
  claim @full_peak == max(old @full_peak, member.private_kib + member.unfilled_kib)
  claim @readings
    == if evidence.is_complete(member) { old @readings + [reading] } else { old @readings }
  claim @swapped_at_peak
    == if member.private_kib == @peak { member.swapped_kib } else { old @swapped_at_peak }
  claim @name == member.name

  @name = member.name
  @full_peak = max(@full_peak, member.private_kib + member.unfilled_kib)
  if member.private_kib >= @peak {
    (@peak, @swapped_at_peak) = (member.private_kib, member.swapped_kib)
  }

  if not member.is_measured() {
    @has_gap = true
    return
  }

  @readings.push(reading)
  if member.age_ms >= warm_up { @warm_readings.push(reading) }
}

pub fn Track.is_among(self, named: [Who]) -> Bool { naming.picks(named, @pid, @name) }

pub fn Track.can_be_judged(self) -> Bool { @warm_readings.size >= trend.min_readings }

// Those since its warm-up, or all of them until it has enough of those. Partial ones only ever
// count against it.
pub fn Track.judged_readings(self) -> [Int] {
  if @is_climbing_in_part() { return @partial_readings }
  if @can_be_judged() { @warm_readings } else { @readings }
}

pub fn Track.is_climbing(self) -> Bool {
  // A gap or an exit doesn't excuse it.
  spec is_mostly_partial =
    @partial_readings.size >= 5 and @partial_readings.size > @warm_readings.size
  claim result
    == ((@warm_readings.size >= 5 and trend.is_climbing(@warm_readings))
      or (is_mostly_partial and trend.is_climbing(@partial_readings)))

  (@can_be_judged() and trend.is_climbing(@warm_readings)) or @is_climbing_in_part()
}

// If a helper was missed most of the time, the rest of the child still shows its own leak.
fn Track.is_climbing_in_part(self) -> Bool {
  count = @partial_readings.size
  count >= trend.min_readings
    and count > @warm_readings.size
    and trend.is_climbing(@partial_readings)
}

fn Track.standing(self) -> Standing {
  claim (result is :settled) == (not @has_gap and @warm_readings.size >= 5 and not @is_climbing())

  if @is_climbing() { return :climbing }
  if @has_gap { return :gap }
  if @can_be_judged() { :settled } else { :warming }
}

// A newborn is expected to grow. But once it has passed every settled worker and is still growing,
// they no longer say what a worker costs.
pub fn Track.is_outgrowing(self, settled_peak: Kib) -> Bool {
  spec size = @readings.size
  spec is_larger_newborn = @is_running
    and @warm_readings.size < 5
    and size > 0
    and @readings[size - 1] > settled_peak + max(settled_peak / 500, 64)
  claim result
    == (is_larger_newborn
      and if size >= 5 {
        trend.is_climbing(@readings)
      } else {
        @readings[size - 1] - @readings[0] > max(@readings[0] / 500, 64)
          and not trend.comes_and_goes(@readings)
      })

  latest = @readings.last() else return false
  if @can_be_judged() or not @is_running { return false }
  if latest <= settled_peak + trend.tolerance(settled_peak) { return false }
  if @readings.size >= trend.min_readings { return trend.is_climbing(@readings) }
  latest - @readings[0] > trend.tolerance(@readings[0]) and not trend.returns_to_rest(@readings)
}

// There's one track for each child in the samples, and it has just what they say of that child.
pub spec fn are_tracks_of(tracks: [Track], samples: [Sample], warm_up: Duration) -> Bool {
  seen = evidence.all_sightings(samples)
  tracks.map(track => (track.pid, track.started)) == evidence.roster(seen)
    and every track in tracks {
      follows(track, evidence.sightings(seen, (track.pid, track.started)), warm_up)
        and track.is_running == evidence.is_running(samples, (track.pid, track.started))
    }
}

pub spec fn follows(track: Track, seen: [Member], warm_up: Duration) -> Bool {
  opaque

  track.peak == evidence.peak(seen)
    and track.full_peak == evidence.full_peak(seen)
    and track.swapped_at_peak == evidence.swapped_at_peak(seen)
    and track.readings == evidence.readings(seen)
    and track.warm_readings == evidence.warm_readings(seen, warm_up)
    and track.partial_readings == evidence.partial_readings(seen, warm_up)
    and track.has_gap == evidence.has_gap(seen)
    and (seen.size == 0 or track.name == seen[seen.size - 1].name)
}

spec fn keeps_up(tracks: Map<Identity, Track>, seen: [Member], warm_up: Duration) -> Bool {
  tracks.entry_list().map(entry => entry.key) == evidence.roster(seen)
    and every who, track in tracks {
      (track.pid, track.started) == who and follows(track, evidence.sightings(seen, who), warm_up)
    }
}

pub spec fn is_largest_settled(child: Child, children: [Child]) -> Bool {
  child.is_settled_worker() and every other in children {
    not other.is_settled_worker() or other.track.peak <= child.track.peak
  }
}
