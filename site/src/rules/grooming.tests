import ./styles { uncombed }

fn after_stroke(hairdo: Hairdo, tool: Tool, path: [(F64, F64)]) -> Hairdo {
  var stroke = Stroke(tool, 30, Vector { x: path[0].0, y: path[0].1 }), result = hairdo
  for (x, y) in path { result = stroke.move_to(Vector { x, y }, result) }
  result
}

fn changed(hairdo: Hairdo) -> List<Int> {
  List.filled_by(tuft_count, i => i).filter(i => hairdo[i] != Cut {})
}

test "one quick stroke combs every tuft that it passes, and no others" {
  hairdo = after_stroke(uncombed(), :comb, [(45.0, 10.0), (-45.0, 10.0)])
  expect changed(hairdo) == [1, 3, 5, 7]
  expect hairdo[1] == Cut { length: :long, bearing: 180, slant: 30 }
}

test "a stroke down the middle catches both rows" {
  expect changed(after_stroke(uncombed(), :comb, [(45.0, 0.0), (-45.0, 0.0)]))
    == [0, 1, 2, 3, 4, 5, 6, 7]
}

test "a wavering stroke combs straight, and the last pass over a tuft wins" {
  expect after_stroke(uncombed(), :comb, [(0.0, 30.0), (20.0, 28.0)])[9].bearing == 0
  expect after_stroke(uncombed(), :comb, [(0.0, 29.0), (11.0, 29.0), (11.0, 45.0)])[9].bearing == 90
}

test "a comb that only jiggles does nothing" {
  expect after_stroke(uncombed(), :comb, [(10.0, 10.0), (12.0, 11.0), (9.0, 9.0)]) == uncombed()
}

test "each stroke of the scissors takes one length off, down to short" {
  snip = [(10.0, 10.0), (11.0, 10.0), (10.0, 11.0)]
  once = after_stroke(uncombed(), :trim, snip)
  twice = after_stroke(once, :trim, snip)
  expect changed(once) == [1] and once[1].length == :medium
  expect twice[1].length == :short
  expect after_stroke(twice, :trim, snip) == twice
  expect after_stroke(twice, :regrow, snip) == uncombed()
}
