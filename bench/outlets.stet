// Times transfers with outlets on the coupled run's grids, and checks every answer. Tests run
// parallel loops in order, so test/outlets.sh runs this on several thread counts.
import regrid { Mesh, Transfer, Weights }
import ../demo/grids
import ../test/support/helpers { Outcome, outcome_of }
import ./planet { air_columns, air_rows, land_mask, noise, sea_around, usual_sea_columns }

// Each transfer is repeated, since threads may finish in another order.
const repeats = 10

fn check(name: Str, weights: Weights, amounts: [Int], outlets: [Int?]?, expected: Outcome) {
  var times = List<Duration>()
  for _ in 0..repeats {
    start = Clock.monotonic()
    outcome = outcome_of(() => weights.transfer(amounts, outlets))
    times.push(Clock.monotonic() - start)
    if outcome != expected { panic("{name}: the answer is wrong") }
  }

  Console.print("{name}: right")
  Log.line("{name}: a typical transfer in {times.sorted()[repeats / 2]}")
}

// The first sea cell gets all that was unmapped, and every other cell gets what it did.
fn check_one_outlet(weights: Weights, outlet: Int) {
  rain = List.filled(weights.source_size, 1_000_000)
  plain = weights.transfer(rain)
  if plain.unmapped < rain.sum() / 5 { panic("too little rain fell on land") }

  var drained = Transfer { received: copy plain.received, unmapped: 0 }
  drained.received[outlet] += plain.unmapped
  check("one outlet", weights, rain, List<Int?>.filled(rain.size, outlet), :done(drained))
  check("no outlets", weights, rain, none, :done(plain))
}

// Outlets are anywhere, so some are masked, and a tenth of the basins have none. The answer is that
// of a coupler that adds each unmapped part in itself.
fn check_basins(weights: Weights, sea: Mesh, basin_size: Int) {
  heat = List.filled_by(weights.source_size, cell => 2 * noise(cell, 1) - (1 << 40))
  var outlets = List<Int?>.filled(heat.size, none), expected = weights.transfer(heat)
  for source, amount in heat {
    basin = source / basin_size
    if basin % 10 == 0 { continue }
    outlet = noise(basin, 2) % sea.size()
    outlets[source] = outlet
    if sea.is_masked(outlet) { continue }
    expected.received[outlet] += weights.unmapped_part(source, amount)
    expected.unmapped -= weights.unmapped_part(source, amount)
  }

  check("basins of {basin_size}", weights, heat, outlets, :done(expected))
}

// Each of many outlets gets the largest amount from four inland cells that are far apart.
fn check_floods(weights: Weights, sea_cells: [Int]) {
  most = Int.max_value()
  sources = List.filled_by(weights.source_size, cell => cell)
  inland = sources.filter(cell => weights.unmapped_part(cell, most) == most)
  flooded = List.filled_by(100, i => sea_cells[sea_cells.size / 101 * (100 - i)])

  var amounts = List.filled(sources.size, 0), outlets = List<Int?>.filled(sources.size, none)
  var expected = Transfer { received: List.filled(weights.destination_size, 0), unmapped: 0 }
  for i, outlet in flooded {
    for turn, amount in [most, most, -most, i - most] {
      source = inland[inland.size / 4 * turn + 7 * i]
      (amounts[source], outlets[source]) = (amount, outlet)
    }

    expected.received[outlet] = i
  }

  check("floods that cancel", weights, amounts, outlets, :done(expected))
  first_outlet = flooded[flooded.size - 1]
  floods = amounts.map(amount => amount.abs())
  check("floods that overflow", weights, floods, outlets, :failed(:cell_overflow(first_outlet)))

  for source in 300_000..sources.size by 9973 { outlets[source] = weights.destination_size }
  check("unknown outlets", weights, floods, outlets, :failed(:unknown_outlet(300_000)))
}

fn main() {
  land = land_mask(usual_sea_columns)
  sea = sea_around(land)
  weights = Weights.new(grids.latitude_longitude(air_columns, air_rows), sea)
  sea_cells = List.filled_by(sea.size(), cell => cell).filter(cell => not land[cell])

  check_one_outlet(weights, sea_cells[0])
  for basin_size in [50, 1] { check_basins(weights, sea, basin_size) }
  check_floods(weights, sea_cells)
}
