// Times the package on global grids, and checks each transfer against the rules.
//
// The argument is the number of columns, and the default is a quarter of a degree. Times go to
// standard error. Standard output has digests of the results, which mustn't depend on the threads.
import random
import regrid { Mesh, Transfer, Weights }
import ../demo/grids
import ./harness { digest, read_columns }

const steps = 20

fn check(amounts: [Int], destination: Mesh, transfer: Transfer) {
  if transfer.received.sum() + transfer.unmapped != amounts.sum() { panic("rain was lost") }
  if transfer.unmapped < 0 { panic("the unmapped rain is negative") }
  for cell, amount in transfer.received {
    if amount < 0 { panic("cell {cell} has negative rain") }
    if amount > 0 and destination.is_masked(cell) { panic("cell {cell} is masked, and has rain") }
  }
}

// Returns the total that was unmapped.
fn measure(name: Str, source: Mesh, destination: Mesh) -> Int {
  start = Clock.monotonic()
  weights = Weights.new(source, destination)
  setup = Clock.monotonic() - start

  var rng = random.new(1), times = List<Duration>(), hash: u64 = 0, unmapped = 0
  for _ in 0..steps {
    amounts = List.filled_by(source.size(), _ => rng.below(1_000_000_000))
    step_start = Clock.monotonic()
    transfer = weights.transfer(amounts)
    times.push(Clock.monotonic() - step_start)

    check(amounts, destination, transfer)
    hash = digest(hash ^ u64.wrap(transfer.unmapped), transfer.received)
    unmapped += transfer.unmapped
  }

  Console.print("{name}: {source.size()} to {destination.size()} cells, digest {hash.hex(16)}")
  Log.line("{name}: weights in {setup}, a typical transfer in {times.sorted()[steps / 2]}")
  unmapped
}

fn main() -> u8 {
  columns = read_columns("bench", 1440) else return 2
  start = Clock.monotonic()
  air = grids.latitude_longitude(columns, columns / 2)
  (sea_columns, sea_rows) = (columns * 11 / 10, columns * 2 / 3)
  sea = grids.hexagons(sea_columns, sea_rows, (column, row) => {
    grids.is_land(F64(column) / F64(sea_columns), F64(row) / F64(sea_rows))
  })

  Log.line("two meshes in {Clock.monotonic() - start}")

  if measure("rectangles to hexagons", air, sea) == 0 { panic("no rain fell on land") }
  _ = measure("hexagons to rectangles", sea, air)

  other_air = grids.latitude_longitude(sea_columns, sea_rows)
  if measure("rectangles to rectangles", air, other_air) != 0 { panic("covered rain was unmapped") }
  if measure("fine to coarse", air, grids.hexagons(36, 18, (_, _) => false)) != 0 {
    panic("covered rain was unmapped")
  }

  _ = measure("coarse to fine", grids.latitude_longitude(36, 18), sea)
  0
}
