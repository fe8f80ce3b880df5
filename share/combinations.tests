// For tests, which know that their codes are right.
pub fn bands(code: Str) -> Combination { parse(code) else panic("{code} isn't a code") }

expect bands("RY-GB")
  == Combination { left_upper: :red, left_lower: :yellow, right_upper: :green, right_lower: :blue }

expect bands(each("ry-gb", "RYGB", "R Y / G B")).code() == "RY-GB"
expect parse(each("", "RY-G", "RY-GBB", "RY-GX", "RY-G?", "RYé")) is none

expect not are_apart(bands("RY-GB"), bands(each("RY-GB", "KY-GB", "RK-GB", "RY-KB", "RY-GK")))
expect are_apart(bands("RY-GB"), bands(each("YR-GB", "KY-GK", "GB-RY")))

expect bands("RY-RR").needs(:red) == 3 and bands("RY-RR").needs(:blue) == 0

test "every code reads back" (combination: Combination) {
  expect parse(combination.code()) == combination
}
