// The rules that every assessment follows, with their numbers in NOTES.md. They come in two lists,
// which `assess` and `vet` are both proved to meet.

part of assessment

// The rules that go by the light curve, as it was counted.
pub spec fn Assessment.is_justified(self, event: Event, criteria: Criteria) -> Bool {
  opaque
  Evidence { curve, history, .. } = @evidence
  curve.is_in_order()
    and @has_level_of_its_position(event)
    and @has_fading_of_its_curve(criteria)
    and @evidence.justifies(@grade, criteria)                     // the table of bands
    and @judges_depth(criteria)                                   // rules 1 and 7
    and history.excuses_no_lateness(curve, criteria)              // rule 7
    and @keeps_flares_low(criteria)                               // rule 9
    and lists_fast_fits(@evidence.fast_filters, curve, criteria)  // for rule 10, in duplicates.stet
}

// The rules that go by the reports, as they came in.
pub spec fn Assessment.follows_rules(
  self,
  reports: [Report],
  event_time: Moment,
  criteria: Criteria,
) -> Bool {
  opaque
  @evidence.curve.event_time == event_time
    and @has_sighting_as_reported(reports, event_time, criteria)
    and @names_what_it_found()
    and @cites_deep_images(reports, criteria)                            // rule 1
    and @is_ruled_out_just_with_cause(reports, event_time, criteria)     // rule 2
    and @evidence.curve.counts_each_image_once(@own(reports), criteria)  // rule 4
    and @has_reasons_and_next()                                          // rule 5
    and @is_confirmed_if_high(reports, event_time, criteria)             // rule 6
    and @takes_no_noise_for_flare(criteria)                              // rule 8
}

// ## By the light curve

spec fn Assessment.has_level_of_its_position(self, event: Event) -> Bool {
  identical(@evidence.credible_level, event.grid.credible_level(@candidate.position))
}

// Nothing but the curve has a say. Since this calls the code, it doesn't say that a fit is right.
spec fn Assessment.has_fading_of_its_curve(self, criteria: Criteria) -> Bool {
  curve = @evidence.curve
  curve.is_in_order()
    and identical(
      @evidence.fading,
      overall_fading(fading_by_filter(curve, criteria), curve, criteria),
    )
}

// It's called new, late or vanished only from an image that's deep enough.
spec fn Assessment.judges_depth(self, criteria: Criteria) -> Bool {
  @evidence.history.judges_depth(@evidence.curve, criteria)
    and if @evidence.fading is some(fading) { fading.judges_depth(@evidence.curve, criteria) }
}

spec fn Assessment.keeps_flares_low(self, criteria: Criteria) -> Bool {
  if has_flare_pair(@evidence.curve, criteria) { @grade.band is :low | :ruled_out }
}

// ## By the reports

// It's present with a confirmed detection before the event, and glimpsed with only weak ones.
spec fn Assessment.has_sighting_as_reported(
  self,
  reports: [Report],
  event_time: Moment,
  criteria: Criteria,
) -> Bool {
  is_present = @was_seen_before(event_time, criteria.confirmed_error, reports)
  is_glimpsed = not is_present and @was_seen_before(event_time, criteria.max_error, reports)
  (@evidence.history.sighting is some(:present(_))) == is_present
    and (@evidence.history.sighting is some(:glimpsed(_))) == is_glimpsed
}

// The rules on depth and on noise are about the evidence. This carries them over to the reasons.
spec fn Assessment.names_what_it_found(self) -> Bool {
  @is_called(:new_object) == (@evidence.history.imaging is some(:absent(_)))
    and @is_called(:appeared_late) == (@evidence.history.imaging is some(:late(_)))
    and @is_called(:fades_too_fast) == (@evidence.fading?.pace == :too_fast)
}

spec fn Assessment.cites_deep_images(self, reports: [Report], criteria: Criteria) -> Bool {
  opaque
  (if @evidence.history.imaging is some(:absent(limit) | :late(limit)) {
    @is_deep_enough(limit, reports, criteria)
  })
    and (if @evidence.fading is some(fading) and fading.estimate is :at_least(_, limit) {
      @is_deep_enough(limit, reports, criteria)
    })
}

// The limit was really reported, and so was a detection that its image could have shown.
spec fn Assessment.is_deep_enough(
  self,
  limit: Limit,
  reports: [Report],
  criteria: Criteria,
) -> Bool {
  was_reported = reports.any(report => {
    @is_about(report) and report.image == limit.image and report.reading == :not_seen(limit.depth)
  })

  was_reported and reports.any(report => {
    @is_about(report)
      and report.image.filter == limit.image.filter
      and report.reading is :detected(magnitude, error)
      and magnitude + error + criteria.depth_margin < limit.depth
  })
}

spec fn Assessment.is_ruled_out_just_with_cause(
  self,
  reports: [Report],
  event_time: Moment,
  criteria: Criteria,
) -> Bool {
  (@grade.band == :ruled_out)
    == (@was_seen_before(event_time, criteria.confirmed_error, reports)
      or @evidence.variable_star is not none)
}

spec fn Assessment.has_reasons_and_next(self) -> Bool {
  not @grade.reasons.is_empty() and (@grade.next is none) == (@grade.band == :ruled_out)
}

spec fn Assessment.is_confirmed_if_high(
  self,
  reports: [Report],
  event_time: Moment,
  criteria: Criteria,
) -> Bool {
  if @grade.band == :high {
    reports.any(report => {
      @is_about(report)
        and report.image.time >= event_time
        and report.reading is :detected(_, error)
        and error <= criteria.confirmed_error
    })
  }
}

spec fn Assessment.takes_no_noise_for_flare(self, criteria: Criteria) -> Bool {
  if @evidence.fading is some(fading) { not fading.mistakes_noise_for_flare(criteria) }
}

spec fn Assessment.was_seen_before(
  self,
  time: Moment,
  worst_error: MagnitudeGap,
  reports: [Report],
) -> Bool {
  reports.any(report => @is_about(report) and report.is_detection_before(time, worst_error))
}

spec fn Assessment.is_called(self, finding: Finding) -> Bool {
  @grade.reasons.any(reason => reason.finding == finding)
}
