test "a flattening is a decimal or a reciprocal" {
  typed = parse("1000", each("0.25", "1/4", "2.5e-1"))
  expect typed.axis == 1000.0 and typed.flattening == 0.25
}

test "a flattening just inside the range is accepted" {
  expect 0.0 < parse("1", each("5e-324", "0.49999999999999994", "1/2.000000000000001")).flattening
}

test "a flattening at either end of the range, or outside it, is refused" {
  flattening = each("0", "-0", "0.5", "1/2", "-0.003", "1/-298", "1/0", "1/1.9", "298.257")
  expect parse("6378137", flattening) fails :bad_flattening
}

expect parse(each("0", "-6378137", "9e-16", "1.1e15"), "0.1") fails :bad_axis
expect parse(each("", "nan", "inf", "6,378,137"), "0.1") fails :unreadable
expect parse("1", each("", "nan", "1/", "1/1/4", "2/7")) fails :unreadable
expect Ellipsoid.new("", 1.0, F64.nan()) fails :bad_flattening

// The semi-minor axes as they're published, to catch a slip in the table of presets.
table published_minor_axis(preset: Preset) -> F64 {
  :wgs84         => 6356752.314245
  :grs80         => 6356752.314140
  :wgs72         => 6356750.520016
  :krassovsky    => 6356863.018773
  :international => 6356911.946128
  :clarke1880    => 6356514.869550
  :clarke1866    => 6356583.8
  :bessel        => 6356078.962818
  :airy          => 6356256.909237
  :everest       => 6356075.413140
}

test "each preset has its published semi-minor axis" {
  preset = each(Preset.all)
  shape = preset.ellipsoid()
  expect (shape.axis * (1.0 - shape.flattening) - published_minor_axis(preset)).abs() < 1e-6
}
