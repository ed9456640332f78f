fn outcome(source: Str) -> Text {
  "{json.decode_strict<JsonCoordinate>(source).cm}" catch e { "{e}" }
}

const not_whole = "must be a whole number"
const too_far = "must be -10000000000 to 10000000000"

test "a whole number is read however it's written" {
  zeros = "0".repeat(5000)
  for source in ["300", "300.0", "3e2", "3E+2", "0.3e3", "30000e-2", " 300.0 "] {
    expect outcome(source) == "300"
  }

  for source in ["300.{zeros}", "3{zeros}e-4998", "0.{zeros}3e5003", "3e{zeros}2"] {
    expect outcome(source) == "300"
  }

  for source in ["-0", "-0.0", "0e99999999999999999999", "0.0e-99999999999999999999"] {
    expect outcome(source) == "0"
  }

  expect outcome("1e10") == "10000000000" and outcome("-10000000000.0") == "-10000000000"
}

test "a fraction is never rounded, however small it is" {
  source = each(
    "300.5",
    "300.00000000000000000001",
    "299.99999999999999999999",
    "30001e-2",
    "1e-400",
    "1e-99999999999999999999",
    "10000000000.00000000000000000001",
  )
  expect outcome(source) == not_whole
}

test "a number that's out of range is refused, even if it would wrap into range" {
  source = each(
    "10000000001",
    "-10000000001.0",
    "1.0000000001e10",
    "18446744073709551916",
    "-1e30",
    "1e18446744073709551618",
  )
  expect outcome(source) == too_far
}

test "only a JSON number is a coordinate" {
  for source in [`"300"`, `"300.0"`, `"300.0000000000000000"`, "null", "true", "[300]", "\{\}"] {
    expect outcome(source) == not_whole
  }

  for source in ["+300", "0300", "300.", ".0", "3e", "NaN", "Infinity"] {
    expect outcome(source).starts_with("must be JSON")
  }
}

type Places = Int where 0 <= it <= 40

test "moving the point keeps a coordinate, and a further digit spoils it" (
  cm: Coordinate,
  places: Places,
) {
  (sign, digits, zeros) = (if cm < 0 { "-" } else { "" }, "{cm.abs()}", "0".repeat(places))
  expect outcome("{cm}.{zeros}0") == "{cm}"
  expect outcome("{sign}0.{zeros}{digits}e{places + digits.size}") == "{cm}"
  if cm != 0 { expect outcome("{cm}{zeros}e-{places}") == "{cm}" }
  expect json.try_decode<JsonCoordinate>("{cm}.{zeros}1") is none
}
