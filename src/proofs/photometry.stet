// Why `one_per_image` keeps just the reports that are believed, and why copies don't change those.

part of photometry

proof fn one_image_both_ways(a: Image, b: Image, reports: [Report], tolerance: Duration) {
  about is_one_image(a, b, reports, tolerance)
  claim is_one_image(a, b, reports, tolerance) == is_one_image(b, a, reports, tolerance)
  claim if a.filter == b.filter and a.time == b.time { is_one_image(a, b, reports, tolerance) }
}

proof fn near_reports_are_one_image(a: Report, b: Report, reports: [Report], tolerance: Duration) {
  require reports.has(a), reports.has(b)
  claim if a.image.is_near(b.image, tolerance) {
    is_one_image(a.image, b.image, reports, tolerance)
  }
}

proof fn more_reports_split_no_image(
  a: Image,
  b: Image,
  fewer: [Report],
  more: [Report],
  tolerance: Duration,
) {
  require every report in fewer { more.has(report) }
  claim if is_one_image(a, b, fewer, tolerance) { is_one_image(a, b, more, tolerance) }
}

pub proof fn same_reports_same_beliefs(a: [Report], b: [Report], tolerance: Duration) {
  require every report in a { b.has(report) }, every report in b { a.has(report) }
  claim every report: Report {
    report.is_believed(a, tolerance) == report.is_believed(b, tolerance)
  }

  prove every x: Image {
    every y: Image {
      is_one_image(x, y, a, tolerance) == is_one_image(x, y, b, tolerance)
    }
  }
}

proof fn gap_starts_image(at: Int, ordered: [Report], tolerance: Duration) {
  require ordered.sorted((a, b) => a.image < b.image), 0 < at < ordered.size, tolerance >= 0s
  require not ordered[at - 1].image.is_near(ordered[at].image, tolerance)
  claim every i in 0..at {
    not is_one_image(ordered[i].image, ordered[at].image, ordered, tolerance)
  }

  next = ordered[at].image
  if ordered[at - 1].image.filter == next.filter {
    prove not is_just_after(next.time - 1us, next.filter, ordered, tolerance)
  }
}

// `kept` has the best account of each image among the first `count` reports.
spec fn is_merged_up_to(
  count: Int,
  kept: [Report],
  ordered: [Report],
  tolerance: Duration,
) -> Bool {
  opaque
  0 <= count <= ordered.size
    and (every best in kept {
      any i in 0..count { ordered[i] == best }
    })
    and (every i in 0..count { is_represented(ordered[i], kept, ordered, tolerance) })
    and (every j in 0..kept.size {
      every i in 0..j {
        not is_one_image(kept[i].image, kept[j].image, ordered, tolerance)
      }
    })
    and (if count > 0 {
      kept.size > 0
        and is_one_image(kept[kept.size - 1].image, ordered[count - 1].image, ordered, tolerance)
    })
}

spec fn is_represented(
  report: Report,
  kept: [Report],
  reports: [Report],
  tolerance: Duration,
) -> Bool {
  any best in kept {
    is_one_image(best.image, report.image, reports, tolerance) and not report.beats(best)
  }
}

proof fn merge_next(at: Int, kept: [Report], ordered: [Report], tolerance: Duration) {
  require ordered.sorted((a, b) => a.image < b.image), 0 <= at < ordered.size, tolerance >= 0s
  require is_merged_up_to(at, kept, ordered, tolerance)
  claim if at > 0 { kept.size > 0 }
  claim if at == 0 or not ordered[at - 1].image.is_near(ordered[at].image, tolerance) {
    is_merged_up_to(at + 1, kept + [ordered[at]], ordered, tolerance)
  } else if ordered[at].reading.is_safer_than(kept[kept.size - 1].reading) {
    is_merged_up_to(at + 1, kept.with_item_at(kept.size - 1, ordered[at]), ordered, tolerance)
  } else {
    is_merged_up_to(at + 1, kept, ordered, tolerance)
  }

  report = ordered[at]
  if at == 0 or not ordered[at - 1].image.is_near(report.image, tolerance) {
    if at > 0 { gap_starts_image(at, ordered, tolerance) }
  } else {
    best = kept[kept.size - 1]

    // The report is of the previous one's image, and so of the best's.
    near_reports_are_one_image(ordered[at - 1], report, ordered, tolerance)
    if report.beats(best) { replace_best(at, kept, ordered, tolerance) }
  }
}

proof fn replace_best(at: Int, kept: [Report], ordered: [Report], tolerance: Duration) {
  require 0 <= at < ordered.size, is_merged_up_to(at, kept, ordered, tolerance), kept.size > 0
  require is_one_image(kept[kept.size - 1].image, ordered[at].image, ordered, tolerance)
  require ordered[at].beats(kept[kept.size - 1])
  claim is_merged_up_to(at + 1, kept.with_item_at(kept.size - 1, ordered[at]), ordered, tolerance)
}

proof fn beating_is_an_order(a: Report, b: Report, c: Report) {
  claim if a.beats(b) and b.beats(c) { a.beats(c) }
  claim if a.beats(c) { a.beats(b) or b.beats(c) }
  claim a.beats(b) or b.beats(a) or (a.image == b.image and a.reading == b.reading)
}

proof fn merged_are_believed(kept: [Report], ordered: [Report], tolerance: Duration) {
  require is_merged_up_to(ordered.size, kept, ordered, tolerance)
  claim every best in kept { best.is_believed(ordered, tolerance) }

  claim every report in ordered {
    if report.is_believed(ordered, tolerance) {
      any same in kept {
        same.image == report.image and same.reading == report.reading
      }
    }
  }

  claim kept.all_distinct(report => (report.image.time, report.image.filter))
}

pub proof fn copies_change_no_belief(reports: [Report], padded: [Report], tolerance: Duration) {
  require adds_only_copies(reports, padded, tolerance)
  claim every report in reports {
    if report.is_believed(reports, tolerance) { report.is_believed(padded, tolerance) }
  }

  claim every added in padded {
    if added.is_believed(padded, tolerance) {
      any same in reports {
        same.image == added.image
          and same.reading == added.reading
          and same.is_believed(reports, tolerance)
      }
    }
  } by {
    if reports.first_where(
      each => added.image.is_near(each.image, tolerance) and not added.beats(each)
    ) is some(original) {
      near_reports_are_one_image(added, original, padded, tolerance)
      beating_is_an_order(added, original, original)
      prove every other in reports {
        if is_one_image(original.image, other.image, reports, tolerance) {
          not other.beats(original)
        }
      } by {
        more_reports_split_no_image(original.image, other.image, reports, padded, tolerance)
      }
    }
  }
}

// A check on `adds_only_copies`, since a condition that no copy could meet would prove anything.
pub proof fn a_near_copy_is_a_copy(original: Report, added: Report, tolerance: Duration) {
  require added.image.is_near(original.image, tolerance), not added.beats(original)
  claim adds_only_copies([original], [original, added], tolerance)
}
