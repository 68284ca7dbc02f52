// Rules that span several calls. Nothing imports this: it's here for `stet prove`.
import ./cover { Field, Mean, only_its_own_values_matter }
import ./ledger { amount_at }
import ./means { MeanError, MeanWeights }
import ./mesh { DifferentWidths, Mesh }
import ./outlets { are_known }
import ./weights {
  Transfer, TransferError, Weights, unmapped_parts_add_up, only_spread_amounts_matter, rain_fits,
  what_stays_unmapped,
}

pub fn transfer_between(
  source: Mesh,
  destination: Mesh,
  amounts: [Int],
  outlets: [Int?]?,
) -> Transfer fails DifferentWidths | TransferError {
  spec given = outlets else []
  spec is_valid = amounts.size == source.size()
    and (outlets is none or given.size == source.size())
    and are_known(given, destination.size())

  // A masked cell receives nothing, even if it's an outlet.
  claim if succeeds {
    result.received.size == destination.size()
      and every cell, total in result.received { not destination.is_masked(cell) or total == 0 }
  }

  // Rain is never refused if its total fits in an Int.
  claim if source.width == destination.width
      and is_valid
      and (every amount in amounts { amount >= 0 })
      and amounts.sum() <= Int.max_value() {
    succeeds
  }

  // Nothing is unmapped if every source cell has an unmasked outlet.
  claim if succeeds
      and outlets is not none
      and every outlet in given { outlet is some(cell) and destination.is_open(cell) } {
    result.unmapped == 0
  }

  weights = Weights.new(source, destination)
  proof if is_valid { rain_fits(weights, amounts, given) }
  proof if is_valid and outlets is not none { what_stays_unmapped(weights, amounts, given) }
  weights.transfer(amounts, outlets)
}

pub fn transfer_both(
  source: Mesh,
  destination: Mesh,
  amounts: [Int],
  others: [Int],
) -> (Transfer, Transfer) fails DifferentWidths | TransferError {
  require amounts.size == source.size(), others.size == source.size()
  require every cell in 0..source.size() { source.is_masked(cell) or amounts[cell] == others[cell] }

  // What's in a masked source cell makes no difference to what any cell receives, without outlets.
  claim if succeeds { result.0.received == result.1.received }

  weights = Weights.new(source, destination)
  prove every cell in 0..destination.size() {
    weights.due_to(cell, amounts) == weights.due_to(cell, others)
  } by {
    only_spread_amounts_matter(weights, amounts, others, cell)
  }

  (weights.transfer(amounts), weights.transfer(others))
}

// Returns what the ocean's cells receive, and what a coupler would give to the land.
pub fn share_with_land(weights: Weights, amounts: [Int]) -> (Transfer, List<Int>)
    fails TransferError {
  // The land gets just what the transfer reports as unmapped.
  claim if succeeds { result.1.sum() == result.0.unmapped }

  transfer = weights.transfer(amounts)
  var parts = List<Int>()
  for source, amount in amounts {
    invariant parts.sum()
      == range_list(0, source).sum(cell => weights.left_of(cell, amount_at(amounts, cell)))

    parts.push(weights.unmapped_part(source, amount))
  }

  proof unmapped_parts_add_up(weights, amounts)
  (transfer, parts)
}

pub fn means_between(
  source: Mesh,
  destination: Mesh,
  field: Field,
  least_coverage: Int,
) -> List<Mean> fails DifferentWidths | MeanError {
  // A masked cell has no mean, and no coverage.
  claim if succeeds {
    result.size == destination.size() and every cell, mean in result {
      not destination.is_masked(cell) or (mean.value is none and mean.coverage == 0)
    }
  }

  // An even sea arrives even, whatever is on the land or under the ice.
  claim if succeeds {
    every even: Int {
      if every cell in 0..source.size() {
        not source.is_open(cell) or (field.at(cell) else even) == even
      } {
        every mean in result { mean.value is none or mean.value == even }
      }
    }
  }

  MeanWeights.new(source, destination).means(field.values, field.missing, least_coverage)
}

pub fn means_of_both(
  source: Mesh,
  destination: Mesh,
  field: Field,
  other: Field,
  least_coverage: Int,
) -> (List<Mean>, List<Mean>) fails DifferentWidths | MeanError {
  // What's in a masked or missing source cell makes no difference to any mean or coverage.
  claim if succeeds and every cell in 0..source.size() {
    not source.is_open(cell) or field.at(cell) == other.at(cell)
  } {
    result.0 == result.1
  }

  weights = MeanWeights.new(source, destination)
  first = weights.means(field.values, field.missing, least_coverage)
  second = weights.means(other.values, other.missing, least_coverage)
  prove if every cell in 0..source.size() {
    not source.is_open(cell) or field.at(cell) == other.at(cell)
  } {
    every cell in 0..first.size { first[cell] == second[cell] }
  } by {
    prove every cell in 0..first.size { first[cell] == second[cell] } by {
      only_its_own_values_matter(
        weights.cover(cell),
        field,
        other,
        first[cell],
        second[cell],
        least_coverage,
      )
    }
  }

  (first, second)
}
