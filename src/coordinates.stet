// Reads a coordinate from JSON by its exact value, so that 300, 300.0 and 3e2 are all the same.
import format
import json { Json }
import ./polygon { Coordinate, max_coordinate }

const range_rule = "must be -{max_coordinate} to {max_coordinate}"

// Neither of the library's readers will do. An Int's refuses 300.0, and a Decimal's accepts "300".
pub data JsonCoordinate { cm: Coordinate }

pub JsonCoordinate is Json {
  fn put_to(self, edit out: json.Out, _: format.Levels) { out.put_int(@cm) }

  fn get_from<I: format.Reader of json.In>(edit input: I, _: format.Levels) -> JsonCoordinate? {
    match try input.json(source => read(source)) {
      :coordinate(cm) => JsonCoordinate { cm }
      :not_whole => input.read_or_unfit(none, "must be a whole number")
      :too_far => input.read_or_unfit(none, range_rule)
    }
  }
}

type Reading = coordinate(Coordinate) | not_whole | too_far
type Whole = Decimal(0)

// `source` is the text of any one JSON value.
fn read(source: Str) -> Reading {
  if source.get(0) is not some('-' | '0'..='9') { return :not_whole }

  if (source.to_int() else json.try_decode<Whole>(source)?.units) is some(whole) {
    return :coordinate(Coordinate.of(whole) else return :too_far)
  }

  // It's a fraction, or too large for an Int. The float only chooses between the two messages.
  if source.to_float() is some(rough) and rough.abs() <= F64(max_coordinate) {
    :not_whole
  } else {
    :too_far
  }
}
