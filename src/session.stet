// The calculator's commands, and the settings that they change. It uses no ports.
import unicode
import ./answer { Answer, in_meters }
import ./bounds { Bounds }
import ./ellipsoid { Ellipsoid, Preset }
import ./exact
import ./grid { Grid }
import ./inverse
import ./latitude { Angles, Latitude }
import ./series { Order, Series, max_order, min_order }
import ./tolerance { Tolerance }

const default_order = 4

const help = """
  45.5, 45 30 0 N, 45°30'0"N   the arc from the equator to that latitude
  distance 5000000             the latitude at that many meters (south is minus)
  ellipsoid                    choose among the well-known ellipsoids
  ellipsoid grs80              use one of them by its short name
  ellipsoid 6378137 1/298.257  use this semi-major axis (meters) and flattening
  order 6                      set the order of the series
  tolerance 0.001              set the error that you can accept, in meters
  raise                        raise the order until it meets the tolerance
  angles packed                read one number as DD.MMSS: 45.3015 is 45°30'15"
  angles decimal               read it as decimal degrees, as 45.5° always is
  help, quit

  While a transverse Mercator grid is set, a latitude is answered with its
  northing. These northings hold only on the central meridian.
  grid 49 N, 0.9996, -10000 m  set its origin, scale, false northing and unit
  grid 49                      the defaults are 1, 0 and m (or use ft or usft)
  northing 1000000             the latitude at that northing, in the grid's unit
  grid, grid off               show the settings, or clear the grid
  """

pub type Session {
  pub readonly series: Series,
  tolerance: Tolerance? = none,
  grid: Grid? = none,
  angles: Angles = :decimal,
}
  claim if @grid is some(chosen) { chosen.fits(@series.ellipsoid) }

pub type Reply = nothing | text(Text) | choose_ellipsoid | quit

// Why a line was refused, in words for the user.
pub data Refusal { message: Text }

pub fn Session.new() -> Session {
  Session { series: Series.new(Preset.wgs84.ellipsoid(), default_order) }
}

// The text is the answer and, if there's a tolerance, the one verdict that's true of its bounds.
pub spec fn Session.tells_truly(self, text: Str, found: Answer) -> Bool {
  limit = @tolerance else return text == found.text
  shown = in_meters(limit)
  if not (found.bounds.truncation <= limit) {
    text == "{found.text}\n  doesn't meet the tolerance of {shown}; try raise"
  } else if tolerance.adds_up_within(found.bounds, limit) {
    text == "{found.text}\n  meets the tolerance of {shown}"
  } else {
    text == "{found.text}\n  truncation meets the tolerance of {shown}, but rounding may exceed it"
  }
}

// The text is the reply to a setting, which gives the settings as they stand, with a true verdict.
pub spec fn Session.is_settings_reply(self, text: Str) -> Bool {
  @tells_truly(text, answer.for_settings(@series, @grid, @angles))
}

// A latitude is answered with its northing if there's a grid, and otherwise with its arc.
fn Session.for_latitude(self, place: Latitude) -> Answer {
  claim identical(
    result,
    if @grid is some(chosen) {
      answer.for_latitude_on_grid(@series, chosen, place)
    } else {
      answer.for_latitude(@series, place)
    },
  )

  chosen = @grid else return answer.for_latitude(@series, place)
  answer.for_latitude_on_grid(@series, chosen, place)
}

pub spec fn tidied(line: Str) -> Text { unicode.trim(line).lower_ascii() }

pub spec fn starts_with_word(line: Str, word: Str) -> Bool {
  tidied(line).word_list().first() == word
}

pub fn Session.run(edit self, line: Str) -> Reply {
  spec words = tidied(line).word_list()

  // All text but the help is an answer by the current settings, with a true verdict.
  claim if succeeds and result is :text(text) {
    text == help
      or @is_settings_reply(text)
      or (any place: Latitude { @tells_truly(text, @for_latitude(place)) })
      or (any meters: F64 {
        answer.for_distance(@series, meters) returns found and @tells_truly(text, found)
      })
      or (any length: exact.Number {
        @grid is some(chosen)
          and answer.for_northing(@series, chosen, length) returns found
          and @tells_truly(text, found)
      })
  }

  // Only a blank line is passed over.
  claim (succeeds and result is :nothing) == words.is_empty()

  // A query is answered for the number that was typed, and is only refused if that's invalid.
  claim if words is [first, ..] and first[0] is '0'..='9' | '+' | '-' {
    if latitude.parse(tidied(line), @angles) returns place {
      succeeds and result is :text(text) and @tells_truly(text, @for_latitude(place))
    } else {
      fails
    }
  }

  claim if words is ["distance", meters] | ["distance", meters, "m"] {
    if meters.to_float() is some(typed) and inverse.is_on_meridian(@series, typed) {
      succeeds
        and result is :text(text)
        and answer.for_distance(@series, typed) returns found
        and @tells_truly(text, found)
    } else {
      fails
    }
  }

  claim if words is ["northing", length] | ["northing", length, _] {
    if @grid is some(chosen)
        and (words is [_, _] or words[2] == chosen.unit.name)
        and exact.parse(length) is some(typed)
        and answer.for_northing(@series, chosen, typed) returns found {
      succeeds and result is :text(text) and @tells_truly(text, found)
    } else {
      fails
    }
  }

  // A setting that's accepted takes the value that was typed.
  claim if succeeds {
    match words {
      ["order", order] => order.to_int() == @series.order
      ["tolerance", meters] | ["tolerance", meters, "m"] =>
        meters.to_float() is some(typed) and @tolerance is some(limit) and limit == typed
      ["ellipsoid", axis, flattening] =>
        ellipsoid.parse(axis, flattening) returns typed and identical(@series.ellipsoid, typed)
      ["grid"] => identical(self, old self)
      ["grid", "off"] => @grid is none
      ["grid", ..] => grid.parse(tidied(line).trim_prefix("grid"), @angles) returns typed
        and identical(@grid, some(typed))
      ["angles", name] => name == @angles.name
      else => true
    }
  }

  // Every setting gets the same reply, which gives the settings as they then stand.
  claim if succeeds
      and result is :text(text)
      and words is [first, ..]
      and first is "ellipsoid" | "order" | "tolerance" | "raise" | "grid" | "angles" {
    @is_settings_reply(text)
  }

  // Either way to read angles can always be chosen, and anything else is refused.
  claim if words is ["angles", ..] { succeeds == (words is [_, "packed"] | [_, "decimal"]) }

  // A line that's refused changes no setting.
  claim if fails { identical(self, old self) }

  // A setting is only changed by a command for it.
  claim identical(@series, old @series)
    or starts_with_word(line, "ellipsoid")
    or starts_with_word(line, "order")
    or starts_with_word(line, "raise")
  claim identical(@series.ellipsoid, old @series.ellipsoid) or starts_with_word(line, "ellipsoid")
  claim @series.order == old @series.order or not starts_with_word(line, "ellipsoid")
  claim identical(@tolerance, old @tolerance) or starts_with_word(line, "tolerance")
  claim identical(@grid, old @grid) or starts_with_word(line, "grid")
  claim @angles == old @angles or starts_with_word(line, "angles")

  lowered = unicode.trim(line).lower_ascii()
  match lowered.words().list() {
    [] => :nothing
    ["quit"] | ["exit"] => :quit
    ["help"] | ["?"] => :text(help)
    ["ellipsoid"] => :choose_ellipsoid
    ["ellipsoid", name] => :text(@use_ellipsoid(read_preset(name).ellipsoid()))
    ["ellipsoid", axis, flattening] => :text(@use_ellipsoid(read_ellipsoid(axis, flattening)))
    ["order", order] => :text(@use_order(read_order(order)))
    ["tolerance", meters] | ["tolerance", meters, "m"] =>
      :text(@use_tolerance(read_tolerance(meters)))
    ["raise"] => :text(@raise_order())
    ["grid"] => :text(@summary())
    ["grid", "off"] => :text(@use_grid(none))
    ["grid", ..] => :text(@use_grid(read_grid(lowered.trim_prefix("grid"), @angles)))
    ["angles", name] => :text(@use_angles(read_angles(name)))
    ["distance", meters] | ["distance", meters, "m"] => :text(@answer_distance(meters))
    ["northing", length] => :text(@answer_northing(length, none))
    ["northing", length, unit] => :text(@answer_northing(length, unit))
    [first, ..] if first[0].is_letter() => refuse("that isn't a command or a latitude; try help")
    else => :text(@answer_latitude(lowered))
  }
}

pub fn Session.use_ellipsoid(edit self, shape: Ellipsoid) -> Text {
  claim fails == (old @grid is some(chosen) and not chosen.fits(shape))
  claim if fails { identical(self, old self) }
  claim if succeeds {
    identical(self, Session { ..old self, series: Series.new(shape, old @series.order) })
      and @is_settings_reply(result)
  }

  if @grid is some(chosen) and not chosen.fits(shape) {
    refuse("the grid's false northing would be over twice that semi-major axis; try grid off")
  }

  @series = Series.new(shape, @series.order)
  @summary()
}

fn Session.use_grid(edit self, wanted: Grid?) -> Text {
  claim fails == (wanted is some(chosen) and not chosen.fits(old @series.ellipsoid))
  claim if succeeds {
    identical(self, Session { ..old self, grid: wanted }) and @is_settings_reply(result)
  }

  if wanted is some(chosen) and not chosen.fits(@series.ellipsoid) {
    refuse("a false northing's size can't be over twice the semi-major axis")
  }

  @grid = wanted
  @summary()
}

fn Session.use_angles(edit self, angles: Angles) -> Text {
  claim identical(self, Session { ..old self, angles })
  claim @is_settings_reply(result)

  @angles = angles
  @summary()
}

fn Session.use_order(edit self, order: Order) -> Text {
  claim identical(self, Session { ..old self, series: Series.new(old @series.ellipsoid, order) })
  claim @is_settings_reply(result)

  @series = Series.new(@series.ellipsoid, order)
  @summary()
}

fn Session.use_tolerance(edit self, limit: Tolerance) -> Text {
  claim identical(self, Session { ..old self, tolerance: limit })
  claim @is_settings_reply(result)

  @tolerance = limit
  @summary()
}

fn Session.raise_order(edit self) -> Text {
  claim succeeds
    == (@tolerance is some(wanted)
      and tolerance.lowest_order(@series.ellipsoid, @grid, old @series.order, wanted) is not none)
  claim if succeeds {
    @tolerance is some(wanted)
      and tolerance.lowest_order(@series.ellipsoid, @grid, old @series.order, wanted)
        == @series.order
  }

  // It never lowers the order, and its own reply never says to raise again.
  claim @series.order >= old @series.order
  claim identical(@series.ellipsoid, old @series.ellipsoid)
    and identical(@tolerance, old @tolerance)
  claim if succeeds {
    @tolerance is some(wanted)
      and answer.for_settings(@series, @grid, @angles).bounds.truncation <= wanted
  }

  limit = @tolerance else refuse("set a tolerance first, as in: tolerance 0.001")
  order = tolerance.lowest_order(@series.ellipsoid, @grid, @series.order, limit) else {
    best = Bounds.greatest(Series.new(@series.ellipsoid, max_order), @grid).truncation
    refuse("no order meets that tolerance; the highest, {max_order}, has a bound of {best} m")
  }

  @use_order(order)
}

pub fn Session.summary(self) -> Text {
  claim @is_settings_reply(result)

  @with_verdict(answer.for_settings(@series, @grid, @angles))
}

// Adds a line on how the answer compares with the tolerance, if one is set.
fn Session.with_verdict(self, take found: Answer) -> Text {
  claim @tells_truly(result, found)

  limit = @tolerance else return found.text
  shown = in_meters(limit)
  verdict = match tolerance.judge(found.bounds, limit) {
    :met => "meets the tolerance of {shown}"
    :truncation_only => "truncation meets the tolerance of {shown}, but rounding may exceed it"
    :not_met => "doesn't meet the tolerance of {shown}; try raise"
  }

  "{found.text}\n  {verdict}"
}

fn Session.answer_latitude(self, text: Str) -> Text {
  claim succeeds == (latitude.parse(text, @angles) returns _)
  claim if latitude.parse(text, @angles) returns typed {
    succeeds and @tells_truly(result, @for_latitude(typed))
  }

  place = latitude.parse(text, @angles) catch problem { refuse(problem.message) }
  @with_verdict(@for_latitude(place))
}

fn Session.answer_distance(self, text: Str) -> Text {
  claim succeeds == (text.to_float() is some(typed) and inverse.is_on_meridian(@series, typed))
  claim if succeeds {
    text.to_float() is some(typed)
      and answer.for_distance(@series, typed) returns expected
      and @tells_truly(result, expected)
  }

  meters = text.to_float() else refuse("expected a distance in meters, such as 5000000")
  found = answer.for_distance(@series, meters) catch beyond {
    quadrant = answer.format_length(beyond.quadrant, @series.ellipsoid)
    refuse("that's beyond the pole, which is {quadrant} m from the equator")
  }

  @with_verdict(found)
}

fn Session.answer_northing(self, text: Str, unit: Str?) -> Text {
  claim if @grid is some(chosen)
      and (unit is none or unit == chosen.unit.name)
      and exact.parse(text) is some(typed)
      and answer.for_northing(@series, chosen, typed) returns expected {
    succeeds and @tells_truly(result, expected)
  } else {
    fails
  }

  chosen = @grid else refuse("set a grid first, as in: grid 49 N, 0.9996, -100000 m")
  length = exact.parse(text) else refuse("expected a northing, such as 1000000")
  if unit is some(name) and name != chosen.unit.name {
    refuse("this grid's northings are in {chosen.unit.name}")
  }

  found = answer.for_northing(@series, chosen, length) catch beyond {
    south = answer.format_northing(beyond.south, @series.ellipsoid, chosen.unit)
    north = answer.format_northing(beyond.north, @series.ellipsoid, chosen.unit)
    refuse("that's beyond the pole; this grid's northings run from {south} to {north}")
  }

  @with_verdict(found)
}

fn read_preset(name: Str) -> Preset {
  Preset.from_name(name)
    else refuse("expected an ellipsoid's short name, or an axis and a flattening; try ellipsoid")
}

fn read_ellipsoid(axis: Str, flattening: Str) -> Ellipsoid {
  ellipsoid.parse(axis, flattening) catch problem { refuse(problem.message) }
}

fn read_grid(text: Str, angles: Angles) -> Grid {
  grid.parse(text, angles) catch problem {
    match problem {
      latitude.Problem(in_origin) => refuse("in the grid's origin, {in_origin.message}")
      grid.Problem(other) => refuse(other.message)
    }
  }
}

fn read_angles(name: Str) -> Angles {
  Angles.from_name(name) else refuse("angles must be packed or decimal")
}

fn read_order(text: Str) -> Order {
  claim succeeds == (text.to_int() is some(typed) and min_order <= typed <= max_order)
  claim if succeeds { text.to_int() == result }

  if text.to_int() is some(number) and Order.of(number) is some(order) { return order }
  refuse("the order must be a whole number from {min_order} to {max_order}")
}

fn read_tolerance(text: Str) -> Tolerance {
  claim succeeds == (text.to_float() is some(typed) and typed > 0.0)
  claim if succeeds { text.to_float() == result }

  tolerance.parse(text) else refuse("a tolerance must be a positive number of meters")
}

fn refuse(message: Str) -> never { fail Refusal { message } }
