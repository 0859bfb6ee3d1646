// Finds the ants that are near a place, without looking at all of them.
import shading { Vec2, vec2 }
import ./land

const cell_size: F32 = 16
const columns = 100
const rows = 63
const nobody: i32 = -1

// Each cell of a grid has a chain of ants. `first` has the start of each cell's, and `next` has the
// ant that follows each ant.
pub type Neighbors {
  first: List<i32> = List.filled(columns * rows, nobody),
  next: List<i32> = [],
  xs: List<F32> = [],
  ys: List<F32> = [],
}

pub fn Neighbors.new() -> Neighbors { Neighbors {} }

fn column_of(x: F32) -> Int { (x / cell_size).to_int_clamped(0, columns - 1) }
fn row_of(y: F32) -> Int { (y / cell_size).to_int_clamped(0, rows - 1) }

// Forgets where everyone was, and makes room for this many ants.
pub fn Neighbors.reset(edit self, count: Size) {
  @first.fill(nobody)
  more = max(count - @next.size, 0)
  @next.grow_by(more, nobody)
  @xs.grow_by(more, 0)
  @ys.grow_by(more, 0)
}

pub fn Neighbors.add(edit self, id: Size, at: Vec2) {
  cell = row_of(at.y) * columns + column_of(at.x)
  (@next[id], @xs[id], @ys[id]) = (@first[cell], at.x, at.y)
  @first[cell] = i32(id)
}

// Calls `visit` with each ant that's within `radius`, and the way from `at` to her.
pub fn Neighbors.each_near(self, at: Vec2, radius: F32, visit: fn(Size, Vec2)) {
  for row in row_of(at.y - radius)..=row_of(at.y + radius) {
    for column in column_of(at.x - radius)..=column_of(at.x + radius) {
      var id = @first[row * columns + column]
      while id >= 0 {
        (dx, dy) = (@xs[id] - at.x, @ys[id] - at.y)
        if dx * dx + dy * dy < radius * radius { visit(id, vec2(dx, dy)) }
        id = @next[id]
      }
    }
  }
}

expect F32(columns) * cell_size >= land.width and F32(rows) * cell_size >= land.height

test "it finds the same ants as a look at every one" (places: List<(u8, u8)>, reach: u8) {
  points = places.map(((x, y)) => vec2(F32(x) - 20, F32(y) - 20))
  (center, radius) = (vec2(30, 40), F32(reach))
  var neighbors = Neighbors(), found = List<Int>()
  neighbors.reset(points.size)
  for id, point in points { neighbors.add(id, point) }
  neighbors.each_near(center, radius, (id, _) => found.push(id))

  all = List.filled_by(points.size, id => id)
  expect found.sorted() == all.filter(id => (points[id] - center).length() < radius)
}
