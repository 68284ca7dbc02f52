// Runs the transfers that are awkward for threads, and checks every answer. Tests run parallel
// loops in order, so test/awkward.sh runs this instead.
//
// The meshes are rings of bands. A source band is 4 wide, so its fractions are exact in binary, and
// each cut can be worked out here for any amount.
import random { Rng }
import regrid { Mesh, Transfer, Weights }
import ../test/support/helpers { Outcome, band, outcome_of }

const source_width = 4
const destination_width = 13
const map_width = source_width * destination_width * 20_000

// The bands of a ring in the order of their numbers, each by its position from x = 0.
type Ring { band_width: Int, positions: List<Int>, masked_from: Int, masked_to: Int }

// How many consecutive bands stay together when a ring is shuffled.
table Order  | stretch: Int {
  in_rows    | map_width
  in_patches | 200
  shuffled   | 1
}

fn Ring.new(
  band_width: Int,
  order: Order,
  masked_from: Int,
  masked_to: Int,
  edit rng: Rng,
) -> Ring {
  in_rows = List.filled_by(map_width / band_width, position => position)
  var stretches = List.filled_by(
    in_rows.size.ceil_div(order.stretch),
    i => copy in_rows.chunk_up_to(i, order.stretch),
  )
  rng.shuffle(edit stretches)
  Ring { band_width, positions: stretches.flatten(), masked_from, masked_to }
}

fn Ring.is_masked(self, position: Int) -> Bool {
  @masked_from <= position * @band_width < @masked_to
}

fn Ring.mesh(self) -> Mesh {
  var mesh = Mesh.new(map_width)
  for position in @positions {
    if @is_masked(position) {
      mesh.add_masked_cell()
    } else {
      mesh.add_cell(band(position * @band_width, (position + 1) * @band_width))
    }
  }

  mesh
}

// Works out a transfer as README.md does by hand.
fn by_hand(from: Ring, to: Ring, amounts: [Int]) -> Outcome {
  var numbers = List.filled(to.positions.size, 0)
  for number, position in to.positions { numbers[position] = number }

  var totals = List.filled(to.positions.size, i128(0)), unmapped: i128 = 0
  for source, position in from.positions {
    under = List.filled_by(source_width, x => (position * source_width + x) / destination_width)
    cells = under
      .filter(other => not from.is_masked(position) and not to.is_masked(other))
      .map(other => numbers[other])
      .sorted()

    amount = i128(amounts[source])
    var given: i128 = 0
    for i, cell in cells {
      half = if amount < 0 { -source_width / 2 } else { source_width / 2 }
      cut = (amount * (i + 1) + half) / source_width
      totals[cell] += cut - given
      given = cut
    }

    unmapped += amount - given
  }

  var received = List<Int>()
  for cell, total in totals {
    received.push(Int.of(total) else return :failed(:cell_overflow(cell)))
  }

  :done(Transfer { received, unmapped: Int.of(unmapped) else return :failed(:unmapped_overflow) })
}

// Source cells are masked west of here, and destination cells in a stretch of the east.
const source_mask_end = map_width / 10
const destination_mask_start = map_width / 10 * 8
const destination_mask_end = map_width / 10 * 9

table Field              | outcome: Str {
  rain                   | "succeeds"
  // Each cell's total fits, but few of their running totals do.
  huge_and_canceling     | "succeeds"
  overflows_in_places    | "overflows a cell"
  overflows_the_unmapped | "overflows the unmapped total"
  overflows_both         | "overflows a cell"
}

fn Field.amount_at(self, position: Int, edit rng: Rng) -> Int {
  (x, most) = (position * source_width, Int.max_value())
  rain = if position / 500 % 3 == 1 { 0 } else { rng.below(1_000_000_000_000) }
  is_flooded = source_mask_end < x < destination_mask_start and position % 9973 < 6
  match self {
    :rain => rain
    :huge_and_canceling => if position % 4 < 2 { most - rain } else { rain - most }
    :overflows_in_places => if is_flooded { most } else { rain }
    :overflows_the_unmapped => if x < source_mask_end { -most } else { rain }
    :overflows_both => if is_flooded or x < source_mask_end { -most } else { rain }
  }
}

fn summary(outcome: Outcome) -> Str {
  match outcome {
    :done(_) => "succeeds"
    :failed(:wrong_size(_)) => "has the wrong size"
    :failed(:unknown_outlet(_)) => "has an unknown outlet"
    :failed(:cell_overflow(_)) => "overflows a cell"
    :failed(:unmapped_overflow) => "overflows the unmapped total"
  }
}

// Each transfer is repeated, since threads may finish in another order.
const repeats = 5

fn check_rings(source_order: Order, destination_order: Order) {
  var rng = random.new(1)
  from = Ring.new(source_width, source_order, 0, source_mask_end, edit rng)
  to = Ring.new(
    destination_width,
    destination_order,
    destination_mask_start,
    destination_mask_end,
    edit rng,
  )
  weights = Weights.new(from.mesh(), to.mesh())
  for field in Field.all {
    name = "{source_order} to {destination_order}, {field}"
    amounts = from.positions.map(position => field.amount_at(position, edit rng))
    expected = by_hand(from, to, amounts)
    if summary(expected) != field.outcome { panic("{name}: the field doesn't test what it should") }

    for _ in 0..repeats {
      outcome = outcome_of(() => weights.transfer(amounts))
      if outcome != expected { panic("{name}: the answer is wrong") }
    }

    Console.print("{name}: {field.outcome}")
  }
}

// A mesh with this many cells would have blocks of 2^20, if nothing limited their size.
const huge_size = (1 << 25) + (1 << 20)

// Sends rain to the two ends of each stretch of 2^18 cells in a huge mesh. The rest are masked.
fn check_largest_blocks() {
  var air = Mesh.new(map_width), sea = Mesh.new(map_width), open = List<Int>()
  for cell in 0..huge_size {
    if (cell + 8) % (1 << 18) >= 16 {
      sea.add_masked_cell()
      continue
    }

    air.add_cell(band(open.size, open.size + 1))
    sea.add_cell(band(open.size, open.size + 1))
    open.push(cell)
  }

  transfer = Weights.new(air, sea).transfer(open.map(cell => cell + 1))
  if open.any(cell => transfer.received[cell] != cell + 1)
      or transfer.received.count(total => total != 0) != open.size
      or transfer.unmapped != 0 {
    panic("the largest blocks: the answer is wrong")
  }

  Console.print("the largest blocks: succeeds")
}

fn main() {
  for source_order in Order.all {
    for destination_order in Order.all { check_rings(source_order, destination_order) }
  }

  check_largest_blocks()
}
