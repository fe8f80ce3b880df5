import ../share/combinations { bands }

fn supply_of(counts: [(Color, Size)]) -> Supply {
  Supply(color => counts.first_where(count => count.0 == color)?.1 else 0)
}

fn codes(taken: [Str], counts: [(Color, Size)], count: Size) -> List<Text> {
  propose(taken.map(code => bands(code)), supply_of(counts), count).map(it => it.code())
}

expect codes([], [], 5).is_empty()
expect codes([], [(:red, 3)], 5).is_empty()
expect codes([], [(:red, 100)], 5) == ["RR-RR"]
expect codes(["RR-RB"], [(:red, 100)], 5).is_empty()

// Each proposal uses up its bands, so equal colors are drawn down evenly.
expect codes([], [(:red, 2), (:yellow, 2), (:green, 2), (:blue, 2)], 5) == ["RY-GB", "RY-BG"]

test "a scarce color is saved until the plentiful ones have no combination left" {
  proposals = codes([], [(:red, 500), (:blue, 90), (:white, 3)], 9)

  // Two colors make eight combinations that all differ in two positions.
  expect proposals[..8].all(code => not code.has('W')) and proposals[8].has('W')
}

type SmallCount = Int where 0 <= it <= 9
type Hue = Int where 0 <= it <= 2

// This works on codes as text, so that it shares no arithmetic with the planner.
test "the first proposal leaves the most of its scarcest color" (
  counts: [SmallCount; 3],
  birds: List<[Hue; 4]>,
) {
  letters = ["R", "G", "B"]
  taken = birds.map(bird => bird.map(hue => letters[hue]).join(""))
  var margins = Map<Text, Int>()
  for number in 0..81 {
    hues = [number % 3, number / 3 % 3, number / 9 % 3, number / 27]
    code = hues.map(hue => letters[hue]).join("")
    margin = hues.map(hue => Int(counts[hue]) - hues.count(other => other == hue)).min() else never
    is_clear = taken.all(other => [0, 1, 2, 3].count(at => other[at] != code[at]) >= 2)
    if is_clear and margin >= 0 { margins[code] = margin }
  }

  supply = supply_of([(:red, counts[0]), (:green, counts[1]), (:blue, counts[2])])
  proposals = propose(taken.map(code => bands(code)), supply, 1)
  expect proposals.map(it => margins.get(it.code().replace("-", "")) else -1).first()
    == margins.values().max()
}
