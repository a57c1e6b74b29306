// A link to a crate has a code such as "moor-4217", which gives its road and its seed.
import ./packing { Seed }
import ./road { Road }

pub fn code_of(road: Road, seed: Seed) -> Text { "{road.name}-{seed}" }

pub fn read_code(code: Str) -> (Road, Seed)? {
  (name, some(number)) = code.cut('-') else return none
  (try Road.from_name(name), try Seed.of(try number.to_int()))
}

test "a code reads back" (road: Road, seed: Seed) {
  expect read_code(code_of(road, seed)) == some((road, seed))
}

expect read_code(each("", "moor", "moor-", "moon-1", "moor--1", "moor-1000000", "moor-1-2")) is none
