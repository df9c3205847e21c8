{
  "name": "S270105a",
  "time": "2027-01-05T12:00:00Z",
  "near_mpc": 80,
  "far_mpc": 120,
  "grid_step_deg": 1
}
