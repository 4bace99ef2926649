{
  "max_faulty": 2,
  "max_drift_ppm": 200,
  "clocks": [
    {"name": "gps", "error_us": 20, "jitter_us": 5},
    {"name": "atomic", "error_us": 50, "offset_us": 30},
    {"name": "ptp", "error_us": 100, "offset_us": -40, "jitter_us": 40,
     "faults": [{"from_s": 30, "until_s": 90, "effect": "silent"}]},
    {"name": "radio", "error_us": 500, "jitter_us": 300, "delay_ms": 2,
     "faults": [{"from_s": 10, "until_s": 60, "effect": {"drift_ppm": 1000}}]},
    {"name": "ntp", "error_us": 2000, "delay_ms": 10,
     "faults": [{"effect": {"jump_us": 1000000}}]}
  ]
}
