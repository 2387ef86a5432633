import ./fixtures { dimension_of, grid_of, picks_of }

type Choice { store: [Bool; 2], size: [Bool; 3], style: [Bool; 2] }

fn shop() -> Grid {
  grid_of(["store Milan Paris", "size S M L", "style Coat Dress"])
}

fn Choice.selection(self) -> Selection {
  Selection { picked: [picks_of(@store), picks_of(@size), picks_of(@style)] }
}

test "names are matched whatever their case, and can't repeat" {
  var grid = shop(), colors = dimension_of("color Écru")
  expect grid.find("SIZE") == 1 and grid.find("color") is none
  expect colors.find("écru") == 0
  expect not colors.add("ÉCRU")
  expect grid.add(dimension_of("Store Rome")) fails :same_name
}

test "cells are numbered by the dimensions' names, with size last" {
  grid = shop()
  expect grid.nesting.map(at => grid.dimensions[at].name) == ["store", "style", "size"]
  expect grid.cell_count == 12
  expect (grid.member(8, 0), grid.member(8, 1), grid.member(8, 2)) == (1, 2, 0)
}

test "a selection's cells are just those that it contains" (choice: Choice) {
  grid = shop()
  selection = choice.selection()
  expect grid.cells(selection)
    == grid.cells(grid.everything()).filter(cell => grid.contains(selection, cell))
}

test "selections overlap if they share a cell" (first: Choice, second: Choice) {
  grid = shop()
  expect first.selection().overlaps(second.selection())
    == grid.cells(first.selection()).any(cell => grid.contains(second.selection(), cell))
}

test "a grid may reach the limit on cells, but not pass it" {
  var grid = Grid()
  for name in 0..7 { grid.add(dimension_of("d{name} 0 1 2 3 4 5 6 7 8 9")) }
  expect grid.cell_count == max_cells
  expect grid.add(dimension_of("more a b")) fails :too_many_cells
}
