import ./samples { at }

// For anchors that are all in one row.
fn followed(before: [Int], now: [Int]) -> List<Int?> {
  moves = follow(before.map(x => at(x, 0)), now.map(x => at(x, 0)))
  before.map(x => moves.get(at(x, 0))?.x)
}

test "a copy that's still there hasn't moved, and one that's gone takes no other's anchor" {
  expect followed([100, 200, 300], [300, 100]) == [100, none, 300]
}

test "a stack that's shifted keeps its order" {
  expect followed([400, 480, 560], [610, 450, 530]) == [450, 530, 610]
}

test "otherwise the shortest moves are taken first" {
  expect followed([100, 200, 300], [201, 301, 1_000]) == [1_000, 201, 301]
  expect followed([100, 200], [190]) == [none, 190]
}

test "the order of the anchors makes no difference, and no two copies go to one" (
  earlier: List<Point>,
  later: List<Point>,
) {
  (before, now) = (Set.of(earlier).keys(), Set.of(later + earlier.first_items(2)).keys())
  moves = follow(before, now)
  expect follow(before.reversed(), now.reversed()) == moves
  expect Set.of(moves.values()).size == moves.size == min(before.size, now.size)
}
