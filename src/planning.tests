import ./grading { Band, Observation }
import ./instruments { Kind, View }
import ./light_curve { LightCurve }
import ./photometry { Magnitudes }
import ./samples { event_time, in_band, not_seen, seen }
import ./sky { Position }

// Drawn nights use few values, so that candidates often compete, and meet an instrument's limits
// exactly. Lights at one place or at neighboring ones are each other's other names.
type Step = Int where 0 <= it <= 2
type Place = Int where 0 <= it <= 15

type Light {
  band: Band,
  next: Observation,
  place: Place,
  dec: Step,
  faintness: Step?,
  has_vanished: Bool,
}

type Scope { kind: Kind, slots: Step, depth: Step, sees_from: Step, sees_to: Step }

fn assessed(lights: [Light]) -> List<Assessment> {
  List.filled_by(lights.size, at => {
    light = lights[at]
    var assessment = in_band(light.band, "C{at}")
    assessment.candidate.position = Position { ra: 0.0, dec: F64(light.dec) }
    if light.band != :ruled_out { assessment.grade.next = light.next }
    for other in 0..lights.size {
      if other != at and is_beside(light, lights[other]) { assessment.aliases.push("C{other}") }
    }

    if light.faintness is some(step) {
      magnitude = Magnitudes(18.45) + Magnitudes(1) * step
      limit = not_seen(13h, magnitude + if light.has_vanished { Magnitudes(1.55) } else { 0 })
      assessment.evidence.curve = LightCurve([seen(12h, magnitude), limit], event_time, Criteria {})
    }

    assessment
  })
}

fn is_beside(one: Light, other: Light) -> Bool { (one.place - other.place).abs() <= 1 }

fn Scope.instrument(self) -> Instrument {
  Instrument {
    name: "I",
    kind: @kind,
    slots: @slots,
    depth: Magnitudes(20) + Magnitudes(1) * @depth,
    view: View {
      min_dec: F64(min(@sees_from, @sees_to)),
      max_dec: F64(max(@sees_from, @sees_to)),
      from_ra: 0.0,
      to_ra: 360.0,
    },
  }
}

// The rest is a slow model of the rules in README.md.
fn Scope.sees(self, light: Light) -> Bool {
  is_right_kind = match @kind {
    :spectrograph => light.next is :spectrum | :host_redshift
    :camera => light.next is :repeat_image | :light_curve | :deep_image
  }

  is_right_kind and min(@sees_from, @sees_to) <= light.dec <= max(@sees_from, @sees_to)
}

fn Scope.reaches(self, light: Light) -> Bool {
  if not @sees(light) { return false }
  step = light.faintness else return true
  light.next == :host_redshift or 20 + @depth > 19 + step + Int(light.has_vanished)
}

// Tries every way to fit the lights in, earliest instruments first.
fn first_fit(lights: [Light], scopes: [Scope]) -> List<Int>? {
  light = lights.first() else return []
  for at, scope in scopes {
    if scope.slots == 0 or not scope.reaches(light) { continue }

    var left = copy scopes
    left[at].slots -= 1
    if first_fit(lights[1..], left) is some(rest) { return [at] + rest }
  }

  none
}

fn modeled_why(light: Light, planned: [Light], scopes: [Scope]) -> Why? {
  if planned.any(other => is_beside(light, other)) { return :same_light }
  if light.next == :archive_search { return :archive }
  if not scopes.any(scope => scope.sees(light)) { return :no_instrument }
  if not scopes.any(scope => scope.reaches(light)) { return :too_faint }
  if first_fit(planned + [light], scopes) is none { return :no_slot }
  none
}

fn modeled(lights: [Light], scopes: [Scope]) -> List<(Int, Text, Outcome)> {
  var planned = List<Light>(), rows = List<(Int, Text, Outcome)>()
  for band in [Band.high, :medium, :low] {
    for at, light in lights {
      if light.band != band { continue }

      why = modeled_why(light, planned, scopes)
      if why is none { planned.push(light) }
      rows.push(
        (rows.size + 1, "C{at}", if why is some(own) { :left_out(own) } else { :planned(0) })
      )
    }
  }

  var fit = first_fit(planned, scopes) else panic("they fitted before")
  for edit row in rows {
    if row.2 is :planned(_) { row.2 = :planned(fit.remove(0)) }
  }

  rows
}

test "a night is planned as the model says" (lights: [Light; 10], scopes: [Scope; 6]) {
  listed = scopes[..each(0, 2, 6)]
  entries = plan(assessed(lights), listed.map(scope => scope.instrument()), Criteria {})
  expect entries.map(entry => (entry.rank, entry.assessment.candidate.name, entry.outcome))
    == modeled(lights, listed)
}

fn outcomes(lights: [Light], scopes: [Scope]) -> List<Outcome> {
  plan(assessed(lights), scopes.map(scope => scope.instrument()), Criteria {})
    .map(entry => entry.outcome)
}

const spectrograph = Scope { kind: :spectrograph, slots: 2, depth: 0, sees_from: 0, sees_to: 0 }

fn at_place(place: Place, next: Observation = :spectrum) -> Light {
  Light { band: :high, next, place, dec: 0, faintness: none, has_vanished: false }
}

test "another name's other names aren't the same light" {
  expect outcomes([at_place(0), at_place(1), at_place(2)], [spectrograph])
    == [:planned(0), :left_out(:same_light), :planned(0)]
}

test "a name that's left out doesn't hold back its other names, and keeps its own why" {
  expect outcomes(
    [at_place(0, :deep_image), at_place(0), at_place(0, :archive_search)],
    [spectrograph],
  ) == [:left_out(:no_instrument), :planned(0), :left_out(:same_light)]
}

test "two names are one light even if only one of them says so" {
  var pair = assessed([at_place(0), at_place(0)])
  pair[each(0, 1)].aliases.clear()
  expect plan(pair, [spectrograph.instrument()], Criteria {})[1].outcome == :left_out(:same_light)
}
