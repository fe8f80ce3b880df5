// For tests, which know that their codes are right.
pub fn bands(code: Str) -> Combination { parse(code) else panic("{code} isn't a code") }

expect bands("RY-GB")
  == Combination { left_upper: :red, left_lower: :yellow, right_upper: :green, right_lower: :blue }

expect bands(each("ry-gb", "RYGB", "R Y / G B")).code() == "RY-GB"
expect parse(each("", "RY-G", "RY-GBB", "RY-GX", "RY-G?", "RYé")) is none

expect not are_apart(bands("RY-GB"), bands(each("RY-GB", "KY-GB", "RK-GB", "RY-KB", "RY-GK")))
expect are_apart(bands("RY-GB"), bands(each("YR-GB", "KY-GK", "GB-RY")))

expect are_twins(bands("RY-GB"), bands(each("YR-GB", "YB-GB", "KR-GB", "RY-BG", "RY-KG")))
expect not are_twins(bands("RY-GB"), bands(each("KW-GB", "RY-RY", "YR-BG", "GB-RY", "RK-GK")))

expect bands("RY-RR").needs(:red) == 3 and bands("RY-RR").needs(:blue) == 0

expect have_same_colors(bands("RR-YB"), bands(each("RR-YB", "RR-BY", "YB-RR", "BR-YR")))
expect not have_same_colors(bands("RR-YB"), bands(each("RY-YB", "RR-YY", "RR-YW", "RR-RR")))

expect bands("RY-GB").with_swapped(:right_lower, :left_upper) == bands("BY-GR")

// The proofs are about combinations, but what's sent and saved is the code. So this tries them all.
test "every code reads back" {
  legs = Color.all.flat_map(upper => Color.all.map(lower => (upper, lower)))
  for (left_upper, left_lower) in legs {
    for (right_upper, right_lower) in legs {
      combination = Combination { left_upper, left_lower, right_upper, right_lower }
      expect parse(combination.code()) == combination
    }
  }
}
