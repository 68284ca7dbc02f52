// Turns the areas of a source cell's pieces into the fractions where its amount is cut.
import ./clip { divide }
import ./ledger { is_in_order }
import ./pieces { Piece }
import ./shares { Fraction, Overlap, fraction_bits, whole }

// Turns the pieces of a cell into cuts. Each is a high estimate divided by a low one and rounded
// up, so it can't fall short. It returns how far the estimates could move in all without changing
// any cut.
internal fn cut_up(own_area: i128, pieces: [Piece], edit overlaps: List<Overlap>) -> Int {
  spec start = (old overlaps).size

  proved require every piece in pieces { piece.area.high > 0 }
  claim (old overlaps).is_prefix_of(overlaps), is_in_order(overlaps[start..])
  claim every overlap in overlaps[start..] {
    any piece in pieces { piece.cell == overlap.cell }
  }

  // The pieces can add up to more than the cell, if the mesh's cells overlap each other.
  total = max(own_area, pieces.sum(piece => piece.area.low))
  var running: i128 = 0, least_leeway = Int.max_value()
  for i, piece in pieces {
    invariant every overlap in overlaps[start..] {
      running <= total and (overlap.cut - 1) * total < running * whole
    }

    running = min(running + piece.area.high, total)

    // Two wide cells can overlap at both ends, and those pieces are joined.
    if i + 1 < pieces.size and pieces[i + 1].cell == piece.cell { continue }
    cut = fraction_of(running, total)
    overlaps.push(Overlap { cell: piece.cell, cut })
    least_leeway = min(least_leeway, leeway(running, total, cut))
  }

  least_leeway
}

// Returns how far a part and its total can each move, and still be rounded up to this cut.
fn leeway(part: i128, total: i128, cut: Fraction) -> Int {
  proved require 0 < total < 1 << 126, (cut - 1) * total < part * whole <= cut * total
  claim (cut - 1) * (total + result) < (part - result) * whole
  claim (part + result) * whole <= cut * (total - result) or cut == whole

  // This is less than the total, even though the products wrap.
  excess = total *% i128(cut) -% part *% whole
  room = if cut == whole { total - 1 - excess } else { min(excess, total - 1 - excess) }
  distance = Int(room >> (fraction_bits + 1))
  prove excess == total * cut - part * whole
  prove 0 <= cut * distance <= whole * distance
  distance
}

// Returns part / total, rounded up, and at most `whole`. i128.mul_div would take up to a
// microsecond on numbers this large, which is longer than finding the overlap.
fn fraction_of(part: i128, total: i128) -> Fraction {
  require part >= 0, 0 < total < 1 << 126
  claim (result - 1) * total < min(part, total) * whole <= result * total

  if part >= total { return whole }

  // The top 64 bits give a guess that's at most 2 short. So the remainder fits in an i128, even
  // though the products wrap.
  excess_bits = u64(total >> 64).bit_width()
  guess = Int(divide((part >> excess_bits) << fraction_bits, u64(total >> excess_bits)).0)
  remainder = part *% whole -% total *% i128(guess)

  spec unit = 1 << excess_bits
  proof guess_is_close(part, total, unit, part >> excess_bits, total >> excess_bits, guess)
  prove remainder == part * whole - total * guess

  guess + Int(remainder > 0) + Int(remainder > total)
}

// Dropping the low bits of a large total, and of its part, moves their quotient by less than 1.
proof fn guess_is_close(
  part: i128,
  total: i128,
  unit: i128,
  top_part: i128,
  top_total: i128,
  guess: Int,
) {
  require 0 <= part < total, unit == 1 or 0 < 2 * whole * unit <= total
  require 0 <= part - top_part * unit < unit, 0 <= total - top_total * unit < unit
  require 0 <= top_part * whole - guess * top_total < top_total
  claim -total < part * whole - total * guess < 2 * total

  spec low_total = total - top_total * unit

  // The part is less than the total, so the guess is at most a whole.
  prove 0 <= guess <= whole

  // This project's proof can do without the lemma, but an importer's can't.
  product_grows(guess, low_total, whole, low_total)
}
