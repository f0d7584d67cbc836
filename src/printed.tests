// Reads an answer's figures by their labels, for the tests that go by what a user would see.
import ./latitude { Latitude }

// The word that follows the first `label`, without the punctuation round it.
pub fn word_after(text: Str, label: Str) -> Text {
  word = rest_after(text, label).words().first() else panic("expected a word after {label}")
  word.trim_chars(ascii_set("(),:"))
}

fn rest_after(text: Str, label: Str) -> Text {
  text.cut_text(label).1 else panic("expected {label}")
}

pub fn figure(text: Str, label: Str) -> F64 {
  word_after(text, label).trim_suffix("°").trim_suffix("\"").to_float()
    else panic("expected a number after {label}")
}

// The latitude that an answer found, from its degrees, minutes and seconds.
pub fn found_latitude(text: Str) -> Latitude {
  latitude.parse(word_after(text, "latitude "), :decimal)
}

// The same latitude, from the decimal degrees that follow them in parentheses.
pub fn found_degrees(text: Str) -> F64 { figure(text, "(") }

// A bound in the answer's own unit, which is meters, feet or seconds of arc, and in meters.
pub data Bound { own_unit: F64, meters: F64 }

pub fn truncation(text: Str) -> Bound { bound(text, "truncation ≤ ") }

pub fn rounding(text: Str) -> Bound { bound(text, "rounding ≤ ") }

// The sum of the two bounds, which is how far from the truth the answer may be.
pub fn total_bound(text: Str) -> Bound {
  Bound {
    own_unit: truncation(text).own_unit + rounding(text).own_unit,
    meters: truncation(text).meters + rounding(text).meters,
  }
}

// A bound in any other unit is followed by its meters, in parentheses.
fn bound(text: Str, label: Str) -> Bound {
  own_unit = figure(text, label)
  shown = rest_after(text, label).lines()[0].cut(',').0
  Bound {
    own_unit,
    meters: if shown.words().get(1) == "m" { own_unit } else { figure(shown, "(") },
  }
}

test "each figure is found by its label" {
  text = """
    latitude 0°30'00.0000000"S (-0.50000000000°) at northing 7 ft on Airy 1830
      order 4, truncation ≤ 1" (2 m), rounding ≤ 10" (20 m)
    """
  expect found_latitude(text) == -latitude.steps_per_degree / 2 and found_degrees(text) == -0.5
  expect figure(text, "northing ") == 7.0 and figure(text, "order ") == 4.0
  expect truncation(text) == Bound { own_unit: 1.0, meters: 2.0 }
  expect total_bound(text) == Bound { own_unit: 11.0, meters: 22.0 }
  expect rounding("rounding ≤ 3 ft (1 m)") == Bound { own_unit: 3.0, meters: 1.0 }
  expect rounding("rounding ≤ 3 m\n  meets") == Bound { own_unit: 3.0, meters: 3.0 }
}
