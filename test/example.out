S270105a: 8 candidates

HIGH (1)
  AT2027aa
    . inside the 90% region, at the 0% level
    + 4.6 kpc from GAL-101 at 96.0 Mpc
    + absent down to 21.00 in r (North, 26.8 hours before the event)
    + fades 0.62 ± 0.07 mag/day in r
    next: take a spectrum

MEDIUM (2)
  AT2027ab
    ? 2.0 arcsec from GAL-207 at an unknown distance
    ? too early or too uncertain to judge: fades 0.48 ± 1.04 mag/day in r
    ? earlier images are too shallow: the deepest reached 18.50 in r (Patrol, 26.0 hours before the event)
    . inside the 90% region, at the 38% level
    next: measure the redshift of the galaxy under it
  AT2027ac
    ! seen on one occasion only, at 19.80 ± 0.07 in g (North, 21.3 hours after the event)
    ? too few reports in any one filter to measure fading
    ? no listed galaxy is a plausible host
    . inside the 90% region, at the 66% level
    + absent down to 21.20 in g (North, 26.7 hours before the event)
    next: image it again, to see that it's real and stays put

LOW (2)
  AT2027ad
    - 1.7 arcsec from GAL-311 at 410.0 Mpc, which is outside the event's range
    - too slow for a counterpart: brightens 0.04 ± 0.03 mag/day in r
    ? no recent image can be compared with its discovery
    . inside the 90% region, at the 53% level
    next: take a spectrum
  AT2027ae
    - too fast for a counterpart: fades at least 68.88 mag/day, to below 21.00 in g (North, 22.4 hours after the event)
    - outside the 90% region, at the 99% level
    ! seen on one occasion only, at 18.10 ± 0.03 in g (North, 21.4 hours after the event)
    ? no listed galaxy is a plausible host
    + absent down to 21.10 in g (North, 26.5 hours before the event)
    next: take a deep image, for a faint host or a flare star

RULED OUT (3)
  AT2027af
    x matches the variable star V9001 Hya
    ! seen on one occasion only, at 17.30 ± 0.05 in r (Patrol, 22.1 hours after the event)
    ? too few reports in any one filter to measure fading
    ? no recent image can be compared with its discovery
    ? no listed galaxy is a plausible host
    . inside the 90% region, at the 0% level
  AT2027ag (the same light as N26xyz)
    x seen at 20.30 ± 0.11 in r (North, 16.1 days before the event)
    ! seen on one occasion only, at 19.90 ± 0.06 in r (South, 12.7 hours after the event)
    ? too few reports in any one filter to measure fading
    ? no listed galaxy is a plausible host
    . inside the 90% region, at the 76% level
  N26xyz (the same light as AT2027ag)
    x seen at 20.30 ± 0.11 in r (North, 16.1 days before the event)
    ! seen on one occasion only, at 19.90 ± 0.06 in r (South, 12.7 hours after the event)
    ? too few reports in any one filter to measure fading
    ? no listed galaxy is a plausible host
    . inside the 90% region, at the 76% level
