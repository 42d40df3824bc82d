test "the summary has the gain as a part of what facing the wind makes" {
  summary =
    Yearly { unwaked_mwh: 1_250_000.04, facing_mwh: 800_000.0, gain_mwh: 200_000.26 }.summary()
  expect summary.lines() == [
    "Without wakes     1,250,000.0 MWh a year",
    "Facing the wind     800,000.0 MWh a year",
    "With the table    1,000,000.3 MWh a year",
    "Gain                200,000.3 MWh a year (25.00%)",
  ]
}
