{
  "rotor_diameter_m": 167,
  "direction_error_deg": 3,
  "max_step_deg": 5,
  "wake": {"expansion": 0.03, "deflection_decay": 0.05, "yaw_loss_exponent": 1.88},
  "curve": [
    {"speed_ms": 3, "power_kw": 0, "thrust": 0},
    {"speed_ms": 3.5, "power_kw": 150, "thrust": 0.86},
    {"speed_ms": 4, "power_kw": 320, "thrust": 0.85},
    {"speed_ms": 5, "power_kw": 720, "thrust": 0.83},
    {"speed_ms": 6, "power_kw": 1290, "thrust": 0.82},
    {"speed_ms": 7, "power_kw": 2080, "thrust": 0.81},
    {"speed_ms": 8, "power_kw": 3120, "thrust": 0.8},
    {"speed_ms": 9, "power_kw": 4440, "thrust": 0.78},
    {"speed_ms": 10, "power_kw": 5980, "thrust": 0.73},
    {"speed_ms": 11, "power_kw": 7320, "thrust": 0.62},
    {"speed_ms": 12, "power_kw": 7920, "thrust": 0.46},
    {"speed_ms": 13, "power_kw": 8000, "thrust": 0.34},
    {"speed_ms": 14, "power_kw": 8000, "thrust": 0.27},
    {"speed_ms": 16, "power_kw": 8000, "thrust": 0.18},
    {"speed_ms": 18, "power_kw": 8000, "thrust": 0.13},
    {"speed_ms": 20, "power_kw": 8000, "thrust": 0.09},
    {"speed_ms": 25, "power_kw": 8000, "thrust": 0.05}
  ],
  "turbines": [
    {"name": "A1", "east_m": 0, "north_m": 0, "limit_deg": 25},
    {"name": "A2", "east_m": 1000, "north_m": 0, "limit_deg": 25},
    {"name": "A3", "east_m": 2000, "north_m": 0, "limit_deg": 25},
    {"name": "A4", "east_m": 3000, "north_m": 0, "limit_deg": 25},
    {"name": "B1", "east_m": 250, "north_m": 900, "limit_deg": 25},
    {"name": "B2", "east_m": 1250, "north_m": 900, "limit_deg": 15},
    {"name": "B3", "east_m": 2250, "north_m": 900, "limit_deg": 25},
    {"name": "B4", "east_m": 3250, "north_m": 900, "limit_deg": 25},
    {"name": "C1", "east_m": 500, "north_m": 1800, "limit_deg": 25},
    {"name": "C2", "east_m": 1500, "north_m": 1800, "limit_deg": 25},
    {"name": "C3", "east_m": 2500, "north_m": 1800, "limit_deg": 25},
    {"name": "C4", "east_m": 3500, "north_m": 1800, "limit_deg": 25}
  ]
}
