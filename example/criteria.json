{
  "credible_region": 0.9,
  "fast_fade": 0.3
}
