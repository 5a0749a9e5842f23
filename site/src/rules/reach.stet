// Which sectors lie near a place. Joining errors and laying margins both rest on this.
import ./layout { Layout, Place }
import ./runs { Run, covers }

pub type Steps = Int where 0 <= it <= 8

// How far to look on each side: across the tracks, and along them.
pub data Reach { tracks: Steps, sectors: Steps }

// Whether `other` is on the same surface as `center`, at most `reach.tracks` away, and shares some
// angle with `center` once that's widened by `reach.sectors` each way.
pub spec fn is_near(layout: Layout, center: Place, other: Place, reach: Reach) -> Bool {
  other.surface == center.surface
    and center.track - reach.tracks <= other.track <= center.track + reach.tracks
    and shares_angle(layout, center, other, reach.sectors)
}

// A zone further in has wider sectors, so a place there can be near one that isn't near it.
pub spec fn are_linked(layout: Layout, a: Place, b: Place, reach: Reach) -> Bool {
  is_near(layout, a, b, reach) or is_near(layout, b, a, reach)
}

// Angles go round, so `other` also counts as being one turn earlier and one turn later.
pub spec fn shares_angle(layout: Layout, center: Place, other: Place, widening: Int) -> Bool {
  (here, there) = (layout.sectors_on(center.track), layout.sectors_on(other.track))
  (from, to) = (center.position - widening, center.position + 1 + widening)
  overlaps(from, to, here, other.position, there)
    or overlaps(from, to, here, other.position - there, there)
    or overlaps(from, to, here, other.position + there, there)
}

// Whether the turn from `from / here` to `to / here` overlaps the sector that begins at
// `position / there`. The fractions are multiplied out, so nothing is rounded.
pub spec fn overlaps(from: Int, to: Int, here: Int, position: Int, there: Int) -> Bool {
  from * there < (position + 1) * here and position * here < to * there
}

// The numbers of the sectors that are near `center`, which include its own.
pub fn runs_near(layout: Layout, center: Place, reach: Reach) -> List<Run> {
  require layout.has_place(center)
  claim every run in result { run.end <= layout.sector_count() }
  claim every sector in 0..layout.sector_count() {
    covers(result, sector) == is_near(layout, center, layout.place_of(sector), reach)
  }

  var runs = List<Run>()
  first_track = max(center.track - reach.tracks, 0)
  end_track = min(center.track + reach.tracks + 1, layout.track_count())
  for track in first_track..end_track {
    invariant every sector in 0..layout.sector_count() {
      covers(runs, sector)
        == (is_near(layout, center, layout.place_of(sector), reach)
          and layout.place_of(sector).track < track)
    }

    runs.append(runs_beside(layout, center, track, reach.sectors))
  }

  runs
}

// The sectors of one track that share an angle with `center`, once that's widened.
fn runs_beside(layout: Layout, center: Place, track: Int, widening: Steps) -> List<Run> {
  require layout.has_place(center) and 0 <= track < layout.track_count()
  claim every run in result { run.end <= layout.sector_count() }
  claim every sector in 0..layout.sector_count() {
    place = layout.place_of(sector)
    covers(result, sector)
      == (place.surface == center.surface
        and place.track == track
        and shares_angle(layout, center, place, widening))
  }

  (here, there) = (layout.sectors_on(center.track), layout.sectors_on(track))
  (low, high) = rescale(center.position - widening, center.position + 1 + widening, here, there)
  lap = layout.lap(center.surface, track)
  wrap_onto(lap, low, high)
}

// The numbers of the sectors that are near `center`, or that it's near.
pub fn runs_linked(layout: Layout, center: Place, reach: Reach) -> List<Run> {
  require layout.has_place(center)
  claim every sector in 0..layout.sector_count() {
    covers(result, sector) == are_linked(layout, center, layout.place_of(sector), reach)
  }

  var runs = List<Run>()
  first_track = max(center.track - reach.tracks, 0)
  end_track = min(center.track + reach.tracks + 1, layout.track_count())
  for track in first_track..end_track {
    invariant every sector in 0..layout.sector_count() {
      covers(runs, sector)
        == (are_linked(layout, center, layout.place_of(sector), reach)
          and layout.place_of(sector).track < track)
    }

    runs.append(runs_linked_on(layout, center, track, reach.sectors))
  }

  runs
}

// The sectors of one track that share an angle with `center`, once either is widened.
fn runs_linked_on(layout: Layout, center: Place, track: Int, widening: Steps) -> List<Run> {
  require layout.has_place(center) and 0 <= track < layout.track_count()
  claim every sector in 0..layout.sector_count() {
    place = layout.place_of(sector)
    covers(result, sector)
      == (place.surface == center.surface
        and place.track == track
        and (shares_angle(layout, center, place, widening)
          or shares_angle(layout, place, center, widening)))
  }

  (here, there) = (layout.sectors_on(center.track), layout.sectors_on(track))
  (low, high) = linked_span(center.position, widening, here, there)
  wrap_onto(layout.lap(center.surface, track), low, high)
}

// The span of a track of `there` sectors that's linked to a position on a track of `here` sectors.
fn linked_span(center: Int, widening: Steps, here: Int, there: Int) -> (Int, Int) {
  require here > widening and there > widening and 0 <= center < here
  claim -there <= result.0 < there and 0 < result.1 <= 2 * there and result.0 < result.1
  claim every position: Int {
    (result.0 <= position < result.1)
      == (overlaps(center - widening, center + 1 + widening, here, position, there)
        or overlaps(position - widening, position + 1 + widening, there, center, here))
  }

  (low, high) = rescale(center - widening, center + 1 + widening, here, there)
  (first, end) = rescale(center, center + 1, here, there)
  (min(low, first - widening), max(high, end + widening))
}

// Turns a span of positions on a track of `here` sectors into the span that it overlaps on a track
// of `there` sectors.
fn rescale(from: Int, to: Int, here: Int, there: Int) -> (Int, Int) {
  require here > 0 and there > 0 and -here <= from < here and 0 < to <= 2 * here and from < to
  claim -there <= result.0 < there and 0 < result.1 <= 2 * there and result.0 < result.1
  claim every position: Int {
    (result.0 <= position < result.1) == overlaps(from, to, here, position, there)
  }

  ((from * there).floor_div(here), (to * there).ceil_div(here))
}

// Lays a span of positions on a track. What hangs over the zero angle comes round at the other end.
fn wrap_onto(lap: Run, low: Int, high: Int) -> List<Run> {
  require -lap.size() <= low < lap.size() and 0 < high <= 2 * lap.size() and low < high
  claim every run in result { run.end <= lap.end }
  claim every sector: Int {
    position = sector - lap.start
    covers(result, sector)
      == (lap.has(sector)
        and (low <= position < high
          or low <= position - lap.size() < high
          or low <= position + lap.size() < high))
  }

  middle = Run { start: lap.start + max(low, 0), end: min(lap.start + high, lap.end) }
  var runs: List<Run> = [middle]
  if low < 0 { runs.push(Run { start: lap.end + low, end: lap.end }) }
  if high > lap.size() {
    runs.push(Run { start: lap.start, end: lap.start + high - lap.size() })
  }

  runs
}

// The zero angle is no edge: a track's last sector is near the first of it, and of the tracks
// beside it, even in another zone.
pub proof fn the_zero_angle_is_no_edge(layout: Layout, last: Place, first: Place, reach: Reach) {
  require layout.has_place(last) and last.position == layout.sectors_on(last.track) - 1
  require layout.has_place(first) and first.position == 0 and first.surface == last.surface
  require reach.sectors >= 1 and (first.track - last.track).abs() <= reach.tracks
  claim is_near(layout, last, first, reach) and is_near(layout, first, last, reach)
}
