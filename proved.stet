// Rules that span several calls. Nothing imports this: it's here for `stet prove`.
import ./mesh { Mesh }
import ./weights { DifferentWidths, Transfer, TransferError, Weights, rain_fits }

pub fn transfer_between(source: Mesh, destination: Mesh, amounts: [Int]) -> Transfer
    fails DifferentWidths | TransferError {
  // A masked cell receives nothing.
  claim if succeeds {
    result.received.size == destination.size()
      and every cell, total in result.received { not destination.is_masked(cell) or total == 0 }
  }

  // Rain is never refused if its total fits in an Int.
  claim if source.width == destination.width
      and amounts.size == source.size()
      and (every amount in amounts { amount >= 0 })
      and amounts.sum() <= Int.max_value() {
    succeeds
  }

  weights = Weights.new(source, destination)
  proof if amounts.size == source.size() { rain_fits(weights, amounts) }
  weights.transfer(amounts)
}
