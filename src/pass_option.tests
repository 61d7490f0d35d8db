fn outcome(typed: Str) -> Text {
  (read(typed) catch e { return e.describe(typed) }).text()
}

test outcome {
  "0"     => "0.00"
  "0%"    => "0.00"
  "0.6%"  => "0.60"
  "1%"    => "1.00"
  "1.01"  => "1.01"
  "59.5%" => "59.50"
  "100%"  => "100.00"
  "0.01"  => "--pass 0.01 could mean 1% or 0.01%, so write it with a %"
  ".60"   => "--pass .60 could mean 60% or 0.6%, so write it with a %"
  "6e-1"  => "--pass 6e-1 could mean 60% or 0.6%, so write it with a %"
  "1.00"  => "--pass 1.00 could mean 100% or 1%, so write it with a %"
}

test "the range and the decimal places are the same with a sign as without" {
  sign = each("", "%")
  for number in ["-0.01", "100.01"] {
    expect outcome(number + sign) == "--pass must be 0 to 100 (see --help)"
  }

  for number in ["", "sixty", "59.999", "0.595", "60%%", "%60", "60 "] {
    expect outcome(number + sign)
      == "--pass has to be a number with at most 2 decimal places (see --help)"
  }
}
