import ./plain { farm_at }

fn Layout.sources(self) -> List<List<u32>> {
  List.filled_by(@order.size, t => @wakes_at(t).map(link => link.source))
}

fn Layout.downwind(self) -> List<List<u32>> {
  downwind = Downwind(self)
  List.filled_by(@order.size, turbine => {
    var affected = List<u32>()
    downwind.list(self, turbine, edit affected)
    affected
  })
}

test "a row is followed from its upwind end" {
  farm = farm_at([(0.0, 0.0), (2000.0, 0.0), (1000.0, 0.0)])
  (west, east) = (Layout(farm, 270, 1e-6), Layout(farm, 90, 1e-6))
  expect west.order == [0, 2, 1] and west.sources() == [[], [0, 2], [0]]
  expect east.order == [1, 2, 0] and east.sources() == [[1, 2], [], [1]]
}

test "turbines that stand side by side don't wake each other, however close" {
  farm = farm_at([(0.0, 0.0), (167.0, 0.0)])
  expect Layout(farm, each(0, 180), 1e-6).sources() == [[], []]
}

test "a wake that only steering could bring is kept, and one that nothing could is left out" {
  farm = farm_at([(0.0, 0.0), (1000.0, 330.0), (1000.0, -900.0)])
  expect Layout(farm, 270, 1e-2).sources() == [[], [0], []]
}

test "a turbine affects those that its wake reaches, and those that theirs reach" {
  farm = farm_at([(0.0, 0.0), (1000.0, 330.0), (2000.0, 660.0), (500.0, -2000.0)])
  layout = Layout(farm, 270, 1e-2)
  expect layout.sources() == [[], [0], [1], []]
  expect layout.downwind() == [[0, 1, 2], [1, 2], [2], [3]]
}

test "in two long rows, a turbine affects the rest of its own" {
  layout = Layout(farm_at(List.filled_by(140, i => (500.0 * F64(i), 1e5 * F64(i % 2)))), 270, 1e-3)
  for turbine, affected in layout.downwind() {
    expect affected == List.filled_by((141 - turbine) / 2, i => u32(turbine + 2 * i))
  }
}
