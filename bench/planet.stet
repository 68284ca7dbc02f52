// The made-up planet of the coupled run.
import regrid { Mesh }
import ../demo/grids

pub const air_columns = 1440
pub const air_rows = 720
pub const usual_sea_columns = 1584
const sea_rows = 960

// Made-up continents and islands, on three tenths of the map.
fn is_land(across: F64, down: F64) -> Bool {
  east = (360.0 * across).to_radians()
  height = (3.0 * east + 2.0 * (7.0 * down).sin()).sin() * (8.0 * down + east.cos()).sin()
  height + 0.2 * (17.0 * east + 40.0 * down).sin() > 0.29
}

// Says which of the ocean's cells are land.
pub fn land_mask(sea_columns: Int) -> List<Bool> {
  List.filled_by(sea_columns * sea_rows, cell => {
    is_land(F64(cell % sea_columns) / F64(sea_columns), F64(cell / sea_columns) / F64(sea_rows))
  })
}

// Returns the ocean's hexagons, with the cells that `land_mask` gave as land masked.
pub fn sea_around(land: [Bool]) -> Mesh {
  columns = land.size / sea_rows
  grids.hexagons(columns, sea_rows, (column, row) => land[row * columns + column])
}

// Returns a number from 0 to about 10^12, which differs from one cell or seed to the next.
pub fn noise(cell: Int, seed: Int) -> Int {
  mixed = u64(cell + (seed << 32)) *% 0x9e37_79b9_7f4a_7c15
  Int(((mixed ^ (mixed >> 32)) *% 0xd6e8_feb8_6659_fd93) >> 24)
}
