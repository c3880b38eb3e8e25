// Cuts a rectangle into tiles whose areas are in proportion to some weights.

pub data Rect { x: F64, y: F64, width: F64, height: F64 }

// Returns a tile for each weight. They're closest to square if the largest weights come first.
pub fn cut(area: Rect, weights: [Int]) -> List<Rect> {
  if weights.size <= 1 { return List.filled(weights.size, area) }

  var middle = 1
  while 2 * weights[..middle].sum() + weights[middle] < weights.sum() { middle += 1 }
  (first, second) = area.divide(F64(weights[..middle].sum()) / F64(weights.sum()))
  cut(first, weights[..middle]) + cut(second, weights[middle..])
}

// Cuts across the longer side.
fn Rect.divide(self, share: F64) -> (Rect, Rect) {
  if @width >= @height {
    width = @width * share
    (Rect { ..self, width }, Rect { ..self, x: @x + width, width: @width - width })
  } else {
    height = @height * share
    (Rect { ..self, height }, Rect { ..self, y: @y + height, height: @height - height })
  }
}

type Weight = Int where 1 <= it <= 1_000_000

test "each tile has its share of the area, and none overlap" (drawn: List<Weight>) {
  weights = drawn.map(weight => Int(weight))
  tiles = cut(Rect { x: 0.0, y: 0.0, width: 4.0, height: 3.0 }, weights)
  expect tiles.size == weights.size
  for i, tile in tiles {
    expect (tile.width * tile.height - 12.0 * F64(weights[i]) / F64(weights.sum())).abs() < 1e-9
    for other in tiles[..i] {
      expect other.x + other.width <= tile.x + 1e-9 or other.y + other.height <= tile.y + 1e-9
    }
  }
}
