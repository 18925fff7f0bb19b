// Follows a part's copies from one design to the next. A copy has no name, and its place among the
// shapes can change, so it's known by its anchor.
import ./geometry { Point }

// Returns where each of the anchors in `before` is now, unless its copy was taken out. One that's
// still there hasn't moved. The others went to the new anchors, either all by one shift or each to
// the nearest. The order of the two lists makes no difference.
pub fn follow(before: [Point], now: [Point]) -> Map<Point, Point> {
  (was_there, is_there) = (Set.of(before), Set.of(now))
  var moves = Map.of(before.filter(anchor => is_there.has(anchor)), anchor => (anchor, anchor))
  lost = before.filter(anchor => not is_there.has(anchor)).sorted()
  var fresh = now.filter(anchor => not was_there.has(anchor)).sorted()

  if is_shift(lost, fresh) {
    for index, anchor in lost { moves[anchor] = fresh[index] }
    return moves
  }

  // Those that moved least choose first.
  var by_gap = lost.filter_map(from => (try fresh.map(to => to.squared_distance(from)).min(), from))
  by_gap.sort()
  for (_, from) in by_gap {
    nearest = fresh.find_min_by(to => to.squared_distance(from)) else break
    moves[from] = fresh.remove(nearest)
  }

  moves
}

fn is_shift(from: [Point], to: [Point]) -> Bool {
  from.size == to.size
    and Set.of(List.filled_by(from.size, i => (to[i].x - from[i].x, to[i].y - from[i].y))).size == 1
}
