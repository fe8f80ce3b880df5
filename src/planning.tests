import ../share/combinations { bands }

fn supply_of(counts: [(Color, Size)]) -> Supply {
  Supply(color => counts.first_where(count => count.0 == color)?.1 else 0)
}

fn codes(taken: [Str], counts: [(Color, Size)], count: Size) -> List<Text> {
  in_use = taken.map(code => bands(code))
  propose(in_use, in_use, supply_of(counts), count).map(it => it.code())
}

expect codes([], [], 5).is_empty()
expect codes([], [(:red, 3)], 5).is_empty()
expect codes([], [(:red, 100)], 5) == ["RR-RR"]
expect codes(["RR-RB"], [(:red, 100)], 5).is_empty()

// Each proposal uses up its bands, so equal colors are drawn down evenly.
expect codes([], [(:red, 2), (:yellow, 2), (:green, 2), (:blue, 2)], 5) == ["RY-GB", "RG-YB"]

// The last two have twins, so they wait, though they'd leave more than RR-RR does.
expect codes([], [(:red, 100), (:yellow, 100)], 24)
  == ["RR-YY", "RY-RY", "YR-YR", "YY-RR", "RR-RR", "YY-YY", "RY-YR", "YR-RY"]

test "a scarce color is saved until the plentiful ones have only twins left" {
  proposals = codes([], [(:red, 500), (:blue, 90), (:white, 3)], 9)

  // Two colors make eight combinations that all differ in two positions, and the last two are
  // twins.
  expect proposals[..6].all(code => not code.has('W'))
  expect proposals[6..] == ["RR-WW", "RB-BR", "BR-RB"]
}

test "of those that leave as much of their scarcest color, the most plentiful overall comes first" {
  // RY-GB and RY-GW both leave one of their scarcest color, but there's more white than blue.
  counts: [(Color, Size)] = [(:red, 2), (:yellow, 2), (:green, 2), (:blue, 2), (:white, 3)]
  expect codes([], counts, 1) == ["RY-GW"]

  // It's what would be left that counts. RR-RR would use the last red band, as RR-YG uses the last
  // yellow, but it would leave nothing of any band's color.
  expect codes([], [(:red, 4), (:yellow, 1), (:green, 1)], 1) == ["RR-YG"]
}

// ## A slow model

// Works out a batch from NOTES.md's words. It uses codes as text, such as "RYGB", so that it shares
// no arithmetic with the planner. `free` has each color's letter, in the order of the colors.
pub fn model_batch(
  taken: [Text],
  held_back: [Text],
  free: Map<Text, Int>,
  count: Int,
) -> List<Text> {
  var batch = List<Text>()
  while batch.size < count {
    var best: Text? = none, best_score = (false, -1, 0)
    for code in all_codes(free.keys()) {
      if (taken + held_back + batch).any(other => differences(code, other) < 2) { continue }
      used = batch.join("") + code
      left = letters_in(code).map(letter => (free.get(letter) else 0) - times_in(used, letter))
      score = (twins_of(code, taken + batch).is_empty(), left.min() else never, left.sum())
      if score.1 >= 0 and score > best_score {
        best = code
        best_score = score
      }
    }

    batch.push(best else break)
  }

  batch
}

pub fn twins_of(code: Str, others: [Text]) -> List<Text> {
  others.filter(other => {
    (code[..2] == other[..2] and code[2..].bytes.any(letter => other[2..].has(letter)))
      or (code[2..] == other[2..] and code[..2].bytes.any(letter => other[..2].has(letter)))
  })
}

pub fn differences(code: Str, other: Str) -> Int { [0, 1, 2, 3].count(at => code[at] != other[at]) }

pub fn times_in(text: Str, letter: Str) -> Int { letters_in(text).count(other => other == letter) }

fn letters_in(text: Str) -> List<Text> { text.bytes.map(byte => "{Char(byte)}") }

fn all_codes(letters: [Text]) -> List<Text> {
  legs = letters.flat_map(upper => letters.map(lower => upper + lower))
  legs.flat_map(left => legs.map(right => left + right))
}

type SmallCount = Int where 0 <= it <= 20
type Hue = Int where 0 <= it <= 3

test "a batch is just what the slow model proposes" (
  counts: [SmallCount; 4],
  birds: List<[Hue; 4]>,
  released: [Hue; 4]?,
  count: combinations.BatchSize,
) {
  letters = ["R", "G", "B", "K"]
  taken = birds.map(bird => bird.map(hue => letters[hue]).join(""))
  held_back: List<Text> = if released is some(it) {
    [it.map(hue => letters[hue]).join("")]
  } else {
    []
  }

  free = Map.of([0, 1, 2, 3], hue => (Text(letters[hue]), Int(counts[hue])))
  supply = Supply(color => Size(free.get(color.letter) else 0))
  expect propose(
    (taken + held_back).map(code => bands(code)),
    taken.map(code => bands(code)),
    supply,
    count,
  ) == model_batch(taken, held_back, free, count).map(code => bands(code))
}
