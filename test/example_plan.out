S270105a: 3 of 4 slots filled

North-Spec (spectrograph): 1 of 1 slots used
  1. AT2027aa (high) at ra 197.45037, dec -23.3815
    next: take a spectrum

South-Spec (spectrograph): 1 of 1 slots used
  3. AT2027ab (medium) at ra 196.8021, dec -23.7102
    next: measure the redshift of the galaxy under it

South-Cam (camera): 1 of 2 slots used
  2. AT2027ac (medium) at ra 197.912, dec -22.6441
    next: image it again, to see that it's real and stays put

NOT PLANNED (2)
  4. AT2027ae (low) at ra 196.304, dec -24.8011
    next: take a deep image, for a faint host or a flare star
    why: no instrument of the right kind that sees it is deep enough
  5. AT2027ad (low) at ra 198.2005, dec -23.2033
    next: take a spectrum
    why: the slots that it could use are all needed for higher ranks
