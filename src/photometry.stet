// Brightness reports, as telescopes send them. A larger magnitude is fainter.

part proofs/photometry

// Magnitudes are exact thousandths, so that a threshold is never met or missed by rounding.
pub type Magnitudes = Decimal(3)

// These ranges keep out the 99 and -999 that pipelines write for a missing value.
pub type Magnitude = Magnitudes where -30 <= it <= 40, "must be -30 to 40"
pub type MagnitudeGap = Magnitudes where 0 <= it <= 70, "must be 0 to 70"

pub data Image { filter: Text, time: Moment, telescope: Text }

pub type Reading =
  | detected(magnitude: Magnitude, error: MagnitudeGap)
  | not_seen(depth: Magnitude)  // The depth is the faintest magnitude that the image would show.

pub data Report { candidate: Text, image: Image, reading: Reading }

pub Image is Ordered

pub spec fn Image.is_before(self, other: Image) -> Bool {
  @time < other.time or (@time == other.time and @filter < other.filter)
}

pub spec fn Image.is_near(self, other: Image, tolerance: Duration) -> Bool {
  @filter == other.filter and @time - other.time <= tolerance and other.time - @time <= tolerance
}

pub data Detection { image: Image, magnitude: Magnitude, error: MagnitudeGap }
pub data Limit { image: Image, depth: Magnitude }

// Other claims read a report through this and `limit`, so each has a claim of its own.
pub fn Report.detection(self) -> Detection? {
  claim if result is some(seen) {
    seen.image == @image and @reading == :detected(seen.magnitude, seen.error)
  } else {
    @reading is :not_seen(_)
  }

  :detected(magnitude, error) = @reading else return none
  Detection { image: @image, magnitude, error }
}

pub fn Report.limit(self) -> Limit? {
  claim if result is some(limit) {
    limit.image == @image and @reading == :not_seen(limit.depth)
  } else {
    @reading is :detected(_, _)
  }

  :not_seen(depth) = @reading else return none
  Limit { image: @image, depth }
}

pub spec fn Report.is_detection_before(self, time: Moment, worst_error: MagnitudeGap) -> Bool {
  @image.time < time and @reading is :detected(_, error) and error <= worst_error
}

// Whether the image would have shown the object even at the faint end of its error bar, with a
// margin to spare. Each use of a limit as evidence has to ask this first.
pub fn Limit.would_show(self, detection: Detection, margin: MagnitudeGap) -> Bool {
  @depth > detection.magnitude + detection.error + margin
}

// What claims mean by "deep enough". They don't call `would_show`, so that they check it.
pub spec fn is_within_reach(detection: Detection, limit: Limit, margin: MagnitudeGap) -> Bool {
  limit.depth - detection.magnitude > detection.error + margin
}

// Each report once, in an order that doesn't depend on how they arrived.
pub fn distinct_reports(reports: [Report]) -> List<Report> {
  claim every report: Report { result.has(report) == reports.has(report) }
  claim result.strictly_sorted((a, b) => a.sort_key() < b.sort_key())

  var kept = reports.sorted_by(report => report.sort_key())
  kept.dedup()
  kept
}

// No two different reports have the same key.
fn Report.sort_key(self) -> (Str, Str, Moment, Str, Bool, Magnitude, MagnitudeGap) {
  (is_limit, magnitude, error) = match @reading {
    :detected(magnitude, error) => (false, magnitude, error)
    :not_seen(depth) => (true, depth, MagnitudeGap(0))
  }

  (@candidate, @image.filter, @image.time, @image.telescope, is_limit, magnitude, error)
}

// Neither repeats nor the order of arrival make any difference.
pub proof fn same_reports_same_list(a: [Report], b: [Report]) {
  require every report in a { b.has(report) }, every report in b { a.has(report) }
  claim identical(distinct_reports(a), distinct_reports(b))

  same_members_sorted(
    distinct_reports(a),
    distinct_reports(b),
    (x, y) => x.sort_key() < y.sort_key(),
  )
}

// Two reports are of one image if, from one to the other, the reports in their filter leave no gap
// of more than `tolerance`.
pub spec fn is_one_image(a: Image, b: Image, reports: [Report], tolerance: Duration) -> Bool {
  opaque
  a.filter == b.filter and every moment: Moment {
    if min(a.time, b.time) <= moment < max(a.time, b.time) {
      is_just_after(moment, a.filter, reports, tolerance)
    }
  }
}

spec fn is_just_after(moment: Moment, filter: Str, reports: [Report], tolerance: Duration) -> Bool {
  any report in reports {
    report.image.filter == filter and 0s <= moment - report.image.time < tolerance
  }
}

// Of two accounts of one image, this one is believed. The candidate's name has no say.
pub spec fn Report.beats(self, other: Report) -> Bool {
  opaque
  match (@reading, other.reading) {
    _ if @reading == other.reading => @image < other.image
    (:detected(magnitude, error), :detected(other_magnitude, other_error)) =>
      error < other_error or (error == other_error and magnitude > other_magnitude)
    (:not_seen(depth), :not_seen(other_depth)) => depth < other_depth
    else => @reading is :detected(_, _)
  }
}

pub spec fn Report.is_believed(self, reports: [Report], tolerance: Duration) -> Bool {
  reports.has(self) and every other in reports {
    if is_one_image(@image, other.image, reports, tolerance) { not other.beats(self) }
  }
}

// `kept` has all that's believed and nothing else, under any one of the names that it came with.
pub spec fn are_the_believed(kept: [Report], reports: [Report], tolerance: Duration) -> Bool {
  (every report in kept { report.is_believed(reports, tolerance) }) and every report in reports {
    if report.is_believed(reports, tolerance) {
      any same in kept {
        same.image == report.image and same.reading == report.reading
      }
    }
  }
}

// All that `padded` adds are near copies, under any name and with any reading, which don't beat
// their originals and don't join two images into one.
pub spec fn adds_only_copies(reports: [Report], padded: [Report], tolerance: Duration) -> Bool {
  opaque
  (every report in reports { padded.has(report) })
    and (every added in padded {
      any original in reports {
        added.image.is_near(original.image, tolerance) and not added.beats(original)
      }
    })
    and every a in reports {
      every b in reports {
        if is_one_image(a.image, b.image, padded, tolerance) {
          is_one_image(a.image, b.image, reports, tolerance)
        }
      }
    }
}

// Keeps one report of each image. Brokers pass an image on under other telescope names and with
// rounded times, so it's recognized by its filter, and by a time within `tolerance` of another's.
pub fn one_per_image(reports: [Report], tolerance: Duration) -> List<Report> {
  proved require tolerance >= 0s
  claim are_the_believed(result, reports, tolerance)
  claim result.all_distinct(report => (report.image.time, report.image.filter))

  ordered = reports.sorted_by(report => report.image)
  var kept = List<Report>(), previous: Image? = none
  for at, report in ordered {
    invariant if at == 0 { previous is none } else { previous == ordered[at - 1].image }
    invariant is_merged_up_to(at, kept, ordered, tolerance)

    proof merge_next(at, kept, ordered, tolerance)
    if previous is some(image)
        and image.filter == report.image.filter
        and report.image.time - image.time <= tolerance
        and edit kept.last() is some(best) {
      if report.reading.is_safer_than(best.reading) { best = report }
    } else {
      kept.push(report)
    }

    previous = report.image
  }

  proof merged_are_believed(kept, ordered, tolerance)
  proof same_reports_same_beliefs(ordered, reports, tolerance)
  kept
}

// Which of two accounts of one image to believe: a detection over a limit, the more precise of two
// detections or else the fainter, and the shallower of two limits.
fn Reading.is_safer_than(self, other: Reading) -> Bool {
  match (self, other) {
    (:detected(magnitude, error), :detected(other_magnitude, other_error)) => if error
        == other_error {
      magnitude > other_magnitude
    } else {
      error < other_error
    }
    (:detected(_, _), :not_seen(_)) => true
    (:not_seen(_), :detected(_, _)) => false
    (:not_seen(depth), :not_seen(other_depth)) => depth < other_depth
  }
}
