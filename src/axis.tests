fn labels(low: F64, high: F64) -> Text {
  axis = Axis(low, high, 5, 0.0, 100.0)
  axis.ticks().map(tick => axis.label(tick)).join(" ")
}

expect labels(0.0, 1.0) == "0.0 0.2 0.4 0.6 0.8 1.0"
expect labels(-0.03, 1.0) == "-0.5 0.0 0.5 1.0"
expect labels(0.431, 0.472) == "0.43 0.44 0.45 0.46 0.47 0.48"
expect labels(-70.0, 1.0) == "-80 -60 -40 -20 0 20"
expect Axis(0.0, 1.0, 5, 500.0, 100.0).place(0.25) == 400.0
