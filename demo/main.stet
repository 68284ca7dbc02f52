// Passes a storm from an atmosphere grid of rectangles to an ocean grid of hexagons, as it drifts
// east over the map's seam and onto a coast. The weights are found once, and used at every step.
import regrid { Mesh, Weights }
import ./grids

const air_columns = 96
const air_rows = 48
const sea_columns = 36
const sea_rows = 14

// Returns the liters that fall in each atmosphere cell, from a storm that's over the equator.
fn storm(longitude: F64) -> List<Int> {
  List.filled_by(air_columns * air_rows, cell => {
    degrees_east = 360.0 * (F64(cell % air_columns) + 0.5) / F64(air_columns) - longitude
    degrees_north = 90.0 - 180.0 * (F64(cell / air_columns) + 0.5) / F64(air_rows)
    distance = min(degrees_east.abs(), 360.0 - degrees_east.abs()).hypot(degrees_north)
    liters = 1e12 * max(0.0, 1.0 - distance / 35.0)
    liters.to_int() else panic("it's at most a trillion")
  })
}

fn draw(ocean: Mesh, liters: [Int]) {
  shades = ".:-=+*%@"
  wettest = liters.max() else panic("the ocean has cells")
  for row in 0..sea_rows {
    var line = " ".repeat(row % 2)
    for cell in row * sea_columns..(row + 1) * sea_columns {
      shade = (liters[cell] * (shades.size - 1)).ceil_div(wettest)
      line.add(if ocean.is_masked(cell) { "# " } else { "{Char(shades[shade])} " })
    }

    Console.print(line.trim_end())
  }
}

fn main() {
  atmosphere = grids.latitude_longitude(air_columns, air_rows)
  ocean = grids.hexagons(sea_columns, sea_rows, (column, row) => {
    grids.is_land(F64(column) / F64(sea_columns), F64(row) / F64(sea_rows))
  })

  weights = Weights.new(atmosphere, ocean)

  for longitude in [355.0, 60.0] {
    rain = storm(longitude)
    transfer = weights.transfer(rain)
    delivered = transfer.received.sum()

    Console.print("A storm at {longitude} degrees east (# is land)")
    draw(ocean, transfer.received)
    Console.print("fell      {rain.sum().with_commas().pad_start(20)} liters")
    Console.print("delivered {delivered.with_commas().pad_start(20)}")
    Console.print("unmapped  {transfer.unmapped.with_commas().pad_start(20)}")
    Console.print(
      "lost      {(rain.sum() - delivered - transfer.unmapped).with_commas().pad_start(20)}\n"
    )
  }
}
