// Times the sea's temperature coming back up on the coupled run's grids, and checks the means.
//
// The argument is the number of the ocean's columns, as for coupled.stet. Times go to standard
// error. Standard output has digests of the results, which mustn't depend on the threads.
import regrid { Mean, MeanWeights, Mesh, Weights }
import ../demo/grids
import ./harness { digest, read_columns }
import ./planet { air_columns, air_rows, land_mask, noise, sea_around, usual_sea_columns }

const steps = 20

// A transfer's weights are found from the other mesh's side, so they're a check on who gets a mean.
fn check_even_field(weights: MeanWeights, sea: Mesh, air: Mesh) {
  var is_over_sea = List.filled(air.size(), false)
  for weight in Weights.new(sea, air).list() { is_over_sea[weight.destination] = true }

  values = List.filled_by(sea.size(), cell => if sea.is_masked(cell) { -999 } else { 288_150 })
  for cell, mean in weights.means(values) {
    if is_over_sea[cell] and mean.value != 288_150 { panic("cell {cell} isn't even") }
    if not is_over_sea[cell] and mean != (Mean { value: none, coverage: 0 }) {
      panic("cell {cell} is inland, and has a mean or some coverage")
    }
  }
}

table Field  | least_coverage: Int {
  open_sea   | 0
  sea_ice    | 500_000
  any_values | 0
}

fn Field.value_at(self, cell: Int, step: Int) -> Int {
  match self {
    :open_sea | :sea_ice => 271_000 + noise(cell, step) % 32_000
    :any_values => noise(cell, step) *% 0x5851_f42d_4c95_7f2d
  }
}

// Ice covers a fifth of the cells, in floes that drift.
fn Field.missing(self, size: Size, step: Int) -> List<Bool>? {
  if self is not :sea_ice { return none }
  List.filled_by(size, cell => noise((cell + step) / 50, 0) % 5 == 0)
}

fn measure(name: Str, sea: Mesh, air: Mesh) {
  start = Clock.monotonic()
  weights = MeanWeights.new(sea, air)
  Log.line("{name}: weights in {Clock.monotonic() - start}")
  check_even_field(weights, sea, air)

  for field in Field.all {
    var times = List<Duration>(), hash: u64 = 0
    for step in 0..steps {
      values = List.filled_by(sea.size(), cell => field.value_at(cell, step))
      missing = field.missing(sea.size(), step)
      step_start = Clock.monotonic()
      means = weights.means(values, missing, field.least_coverage)
      times.push(Clock.monotonic() - step_start)
      for mean in means {
        hash = digest(hash, [Int(mean.value is none), mean.value else 0, mean.coverage])
      }
    }

    Console.print("{name}, {field}: digest {hash.hex(16)}")
    Log.line("{name}, {field}: typical means in {times.sorted()[steps / 2]}")
  }
}

fn main() -> u8 {
  sea_columns = read_columns("means", usual_sea_columns) else return 2
  land = land_mask(sea_columns)
  sea = sea_around(land)
  measure("a quarter of a degree", sea, grids.latitude_longitude(air_columns, air_rows))
  measure("two degrees", sea, grids.latitude_longitude(180, 90))
  0
}
