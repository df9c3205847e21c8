// The instruments that a network has for one night, and the sky that each of them sees.

import ./criteria { Count }
import ./photometry { Magnitude }
import ./sky { Declination, Position, RightAscension }

pub type Kind = spectrograph | camera

pub data Instrument { name: Text, kind: Kind, slots: Count, depth: Magnitude, view: View }

// Ends are included, and a `from_ra` above `to_ra` runs through 0.
pub data View {
  min_dec: Declination,
  max_dec: Declination,
  from_ra: RightAscension,
  to_ra: RightAscension,
} where min_dec <= max_dec

pub fn View.holds(self, position: Position) -> Bool {
  if not (@min_dec <= position.dec <= @max_dec) { return false }

  // 0 and 360 are one direction, which the view may have under either number.
  if position.ra == 0.0 or position.ra == 360.0 { return @spans(0.0) or @spans(360.0) }
  @spans(position.ra)
}

fn View.spans(self, ra: F64) -> Bool {
  if @from_ra <= @to_ra { @from_ra <= ra <= @to_ra } else { ra >= @from_ra or ra <= @to_ra }
}
