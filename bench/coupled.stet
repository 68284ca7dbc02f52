// Times a coupled model's run: three meshes, three sets of weights, and 200 steps of four
// transfers.
//
// The argument is the number of the ocean's columns. By default its pattern against the atmosphere
// repeats every 11 columns, and with a prime such as 1583 it never does. Times go to standard
// error, and leave out the model's own work. Standard output has a digest of every result.
import regrid { Transfer, Weights }
import ../demo/grids
import ./harness { digest, read_columns }
import ./planet { air_columns, air_rows, land_mask, noise, sea_around, usual_sea_columns }

const steps = 200

// Rains on two fifths of the cells, in patches that drift east.
fn set_rain(edit rain: [Int], step: Int) {
  for cell, edit amount in rain {
    (column, row) = (cell % air_columns, cell / air_columns)
    patch = row / 24 * air_columns + (column + row / 2 + steps - step) / 44
    amount = if noise(patch, 0) % 5 < 2 { noise(cell, 3 * step + 1) } else { 0 }
  }
}

// The time that one field's transfers have taken, and a digest of their results.
type Tally { name: Text, time: Duration = 0s, digest: u64 = 0 }

fn Tally.transfer(edit self, weights: Weights, amounts: [Int]) -> Transfer {
  start = Clock.monotonic()
  transfer = weights.transfer(amounts)
  @time += Clock.monotonic() - start
  transfer
}

fn Tally.check(edit self, amounts: [Int], transfer: Transfer) {
  if transfer.received.sum() + transfer.unmapped != amounts.sum() { panic("some was lost") }
  @digest = digest(@digest, transfer.received)
}

fn main() -> u8 {
  sea_columns = read_columns("coupled", usual_sea_columns) else return 2
  land = land_mask(sea_columns)

  start = Clock.monotonic()
  air = grids.latitude_longitude(air_columns, air_rows)
  sea = sea_around(land)
  output = grids.latitude_longitude(180, 90)
  meshes_done = Clock.monotonic()
  air_to_sea = Weights.new(air, sea)
  sea_to_air = Weights.new(sea, air)
  air_to_output = Weights.new(air, output)
  weights_done = Clock.monotonic()

  var rain = List.filled(air.size(), 0), heat = List.filled(air.size(), 0)
  var evaporation = List.filled(sea.size(), 0)
  var tallies = ["rain", "heat", "evaporation", "output"].map(name => Tally { name })
  for step in 0..steps {
    set_rain(edit rain, step)
    for cell, edit amount in heat {
      amount = 2 * noise(cell, 3 * step + 2) - (1 << 40) + cell % 2
    }

    for cell, edit amount in evaporation {
      amount = if land[cell] { 0 } else { noise(cell, 3 * step + 3) }
    }

    sea_rain = tallies[0].transfer(air_to_sea, rain)
    sea_heat = tallies[1].transfer(air_to_sea, heat)
    vapor = tallies[2].transfer(sea_to_air, evaporation)
    output_rain = tallies[3].transfer(air_to_output, rain)

    tallies[0].check(rain, sea_rain)
    tallies[1].check(heat, sea_heat)
    tallies[2].check(evaporation, vapor)
    tallies[3].check(rain, output_rain)
  }

  Console.print("{land.count(is_masked => is_masked)} of {sea.size()} ocean cells are masked")
  Log.line("meshes in {meshes_done - start}, weights in {weights_done - meshes_done}")
  var total = weights_done - start
  for tally in tallies {
    Console.print("{tally.name}: digest {tally.digest.hex(16)}")
    Log.line("{tally.name}: {steps} transfers in {tally.time}")
    total += tally.time
  }

  Log.line("{total} in all")
  0
}
