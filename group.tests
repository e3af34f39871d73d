import sim
import tasks

fn add_hours(first: Int, second: Int) -> Int { (first + second) % 12 }
fn add(first: Int, second: Int) -> Int { first + second }
fn multiply(first: Int, second: Int) -> Int { first * second }
fn keep_first(first: Int, _second: Int) -> Int { first }
fn keep_second(_first: Int, second: Int) -> Int { second }
fn look_up(first: Int, second: Int, rows: List<List<Int>>) -> Int { rows[first][second] }

// Each list says where each position goes.
fn chain(first: List<Int>, second: List<Int>) -> List<Int> { first.map(to => second[to]) }

test "a group finds its identity and its inverses, wherever they're listed" {
  group = Group<Int>.of([3, 9, 0, 6], add_hours)
  expect group.identity == 0
  expect group.transforms.map(hours => group.inverse(hours)) == [9, 3, 0, 6]
  expect group.has(9) and not group.has(1)
}

test "asking for the inverse of a transformation that's outside the group panics" {
  quarters = Group<Int>.of([0, 3, 6, 9], add_hours)
  sim.allow_panics(1)
  expect tasks.isolated(() => quarters.inverse(1)) fails tasks.StopReport(_)
}

test "a transformation that's listed twice counts once" {
  expect Group<Int>.of([6, 0, 6], add_hours).transforms == [6, 0]
}

test "a set that isn't a group is refused" {
  expect Group<Int>.of([0, 3], add_hours) fails :not_closed(3, 3)
  expect Group<Int>.of([], add_hours) fails :no_identity
  expect Group<Int>.of([1, 2], keep_first) fails :no_identity
  expect Group<Int>.of([1, 2], keep_second) fails :no_identity
  expect Group<Int>.of([1, 0], multiply) fails :no_inverse(0)
}

// This passes every other check. But though 2 and then 3 changes nothing, 3 and then 2 makes 1.
test "an inverse that works from one side only is refused" {
  rows: List<List<Int>> = [
    [0, 1, 2, 3, 4],
    [1, 0, 3, 4, 2],
    [2, 3, 4, 0, 1],
    [3, 4, 1, 2, 0],
    [4, 2, 0, 1, 3],
  ]
  expect Group<Int>.of([0, 1, 2, 3, 4], look_up(_, _, rows)) fails :no_inverse(2)
}

// This is closed, and has an identity and inverses, but 6 and -6 are the same half turn.
test "two names for one transformation are refused" {
  expect Group<Int>.of([0, 6, -6], add_hours) fails :redundant(6, -6)
}

// These shuffle three cards, and each is named by where it puts card 2. So 0 and 1 are swaps, and 2
// is the identity. The table follows card 2 correctly, and passes every other check. But one swap
// and then the other moves all three cards, which neither swap does.
test "a set that only seems closed, because its compose isn't associative, is refused" {
  rows: List<List<Int>> = [[2, 0, 0], [1, 2, 1], [0, 1, 2]]
  expect Group<Int>.of([0, 1, 2], look_up(_, _, rows)) fails :not_associative(0, 0, 1)
  expect Group<Int>.generated_by([0, 1], look_up(_, _, rows)) fails :not_associative(0, 0, 1)
}

// The units are the cards' shuffles, and the tens are halves of a turn, which do form a group.
fn shuffle_and_turn(first: Int, second: Int) -> Int {
  [[2, 0, 0], [1, 2, 1], [0, 1, 2]][first % 10][second % 10] + (first / 10 + second / 10) % 2 * 10
}

test "a compose that isn't associative is refused, though the list begins with a real group" {
  expect Group<Int>.of([2, 12], shuffle_and_turn) succeeds
  expect Group<Int>.of([2, 12, 10, 11, 0, 1], shuffle_and_turn) fails :not_associative(10, 10, 11)
}

test "generators are completed to a group" {
  expect Group<Int>.generated_by([8], add_hours).transforms == [8, 4, 0]
  expect Group<Int>.generated_by([], add_hours) fails :no_identity

  shuffles = Group<List<Int>>.generated_by([[1, 0, 2, 3], [1, 2, 3, 0]], chain)
  expect shuffles.transforms.size == 24 and shuffles.identity == [0, 1, 2, 3]
  expect shuffles.inverse([1, 2, 3, 0]) == [3, 0, 1, 2]
}

// The order decides which transformation a lookup reports for a symmetric key.
test "a generated group lists its generators, and then each member followed by each of them" {
  expect Group<List<Int>>.generated_by([[1, 0, 2], [0, 2, 1]], chain).transforms
    == [[1, 0, 2], [0, 2, 1], [0, 1, 2], [2, 0, 1], [1, 2, 0], [2, 1, 0]]
}

type Hours = Int where 0 <= it < 12

test "hours generate just the multiples of their common divisor" (
  first: Hours,
  others: List<Hours>,
) {
  var generators: List<Int> = [first], divisor = Int(first).gcd(12)
  for hours in others {
    generators.push(hours)
    divisor = divisor.gcd(hours)
  }

  expect Group<Int>.generated_by(generators, add_hours).transforms.sorted()
    == List.filled_by(12 / divisor, multiple => multiple * divisor)
}

test "generating stops beyond max_size, and not at it" {
  expect Group<Int>.generated_by([1], add) fails :too_large(10_000)
  expect Group<Int>.generated_by([1], add_hours, max_size: 11) fails :too_large(11)
  expect Group<Int>.generated_by([1, 2, 3], add_hours, max_size: 1) fails :too_large(1)
  expect Group<Int>.generated_by([1], add_hours, max_size: 12).transforms.size == 12
}

test "a refusal says what's wrong" {
  expect "{GroupError<Int>.no_identity}" == "no transformation leaves the others as they are"
  expect "{GroupError<Int>.not_closed(3, 4)}" == "3 and then 4 isn't among the transformations"
  expect "{GroupError<Int>.no_inverse(3)}" == "no transformation undoes 3"
  expect "{GroupError<Int>.redundant(6, -6)}" == "6 and -6 are two names for one transformation"
  expect "{GroupError<Int>.not_associative(1, 2, 3)}"
    == "the result of 1, 2 and then 3 depends on which two are composed first"
  expect "{GroupError<Int>.too_large(9)}"
    == "there are more transformations than max_size, which is 9"
}
