// The shape of an observation. With two rows and three columns of data, its blocks are:
//
//     r0c0 r0c1 r0c2 | r0c3    The last block of each row is that row's parity.
//     r1c0 r1c1 r1c2 | r1c3
//     ---------------+
//     r2c0 r2c1 r2c2           The last block of each column is that column's parity.

// `rows` and `columns` count the data, and leave out the parity.
pub data Grid { rows: Size, columns: Size } where rows >= 1 and columns >= 1

// A block's position, counted along the rows of the picture above.
pub type Cell = Size

// A row or a column of data with its parity. The XOR of a stripe's blocks is zero.
pub type Stripe = row(Size) | column(Size)

pub fn Stripe.name(self) -> Text {
  match self {
    :row(row) => "row {row}"
    :column(column) => "column {column}"
  }
}

pub fn Grid.size(self) -> Size { (@rows + 1) * (@columns + 1) - 1 }

// The same, for claims, in which it can't overflow.
pub spec fn Grid.exact_size(self) -> Int { @rows * @columns + @rows + @columns }

pub fn Grid.cell(self, row: Size, column: Size) -> Cell { row * (@columns + 1) + column }

pub fn Grid.row_of(self, cell: Cell) -> Size { cell / (@columns + 1) }

pub fn Grid.column_of(self, cell: Cell) -> Size { cell % (@columns + 1) }

pub fn Grid.name_of(self, cell: Cell) -> Text { "r{@row_of(cell)}c{@column_of(cell)}" }

pub fn Grid.is_data(self, cell: Cell) -> Bool {
  @row_of(cell) < @rows and @column_of(cell) < @columns
}

// Whether this is one of the grid's stripes, and the block lies along it.
pub spec fn Grid.holds(self, stripe: Stripe, cell: Cell) -> Bool {
  match stripe {
    :row(row) => row < @rows and cell / (@columns + 1) == row
    :column(column) => column < @columns and cell % (@columns + 1) == column
  }
}

// A data block is in two stripes, and a parity block in one.
pub fn Grid.stripes_of(self, cell: Cell) -> List<Stripe> {
  claim every stripe: Stripe { result.has(stripe) == @holds(stripe, cell) }

  var stripes = List<Stripe>()
  if @row_of(cell) < @rows { stripes.push(:row(@row_of(cell))) }
  if @column_of(cell) < @columns { stripes.push(:column(@column_of(cell))) }
  stripes
}

pub fn Grid.stripe_named(self, name: Str) -> Stripe? {
  claim if result is some(stripe) { stripe.name() == name }

  stripes = List.filled_by(@rows, row => Stripe.row(row))
    + List.filled_by(@columns, column => Stripe.column(column))
  stripes.first_where(stripe => stripe.name() == name)
}

pub fn Grid.cells_of(self, stripe: Stripe) -> List<Cell> {
  claim if stripe is :row(row) {
    every cell: Cell { result.has(cell) == (cell / (@columns + 1) == row) }
  }

  claim if stripe is :column(column) and column <= @columns {
    every cell: Cell {
      result.has(cell) == (cell % (@columns + 1) == column and cell / (@columns + 1) <= @rows)
    }
  }

  match stripe {
    :row(row) => {
      cells = List.filled_by(@columns + 1, column => @cell(row, column))
      prove every cell: Cell {
        if cell / (@columns + 1) == row { cells[cell % (@columns + 1)] == cell }
      }

      cells
    }
    :column(column) => List.filled_by(@rows + 1, row => @cell(row, column))
  }
}

// Two blocks of one row or one column of the picture must be on different racks.
pub fn Grid.are_neighbors(self, a: Cell, b: Cell) -> Bool {
  a != b and (@row_of(a) == @row_of(b) or @column_of(a) == @column_of(b))
}

pub fn Grid.neighbors(self, cell: Cell) -> List<Cell> {
  claim every other: Cell {
    result.has(other) == (other < @exact_size() and @are_neighbors(cell, other))
  }

  lines = @cells_of(:row(@row_of(cell))) + @cells_of(:column(@column_of(cell)))
  lines.filter(other => other != cell and other < @size())  // The corner has no block.
}

test "blocks are named and grouped as in the picture" {
  grid = Grid { rows: 2, columns: 3 }
  expect grid.size() == 11
  expect grid.cells_of(:row(1)).map(cell => grid.name_of(cell)).join(" ") == "r1c0 r1c1 r1c2 r1c3"
  expect grid.cells_of(:column(2)).map(cell => grid.name_of(cell)).join(" ") == "r0c2 r1c2 r2c2"
  expect grid.stripes_of(grid.cell(1, 2)) == [:row(1), :column(2)]
  expect grid.stripes_of(grid.cell(1, 3)) == [:row(1)]
  expect grid.stripes_of(grid.cell(2, 0)) == [:column(0)]
  expect grid.are_neighbors(grid.cell(0, 3), grid.cell(1, 3))
  expect not grid.are_neighbors(grid.cell(0, 0), grid.cell(1, 1))
  (a, b) = (each(0..11), each(0..11))
  expect grid.neighbors(a).has(b) == grid.are_neighbors(a, b)
}
