// What the tests share with the programs that the scripts build, which can't import a .tests file.
import regrid { Point, Transfer, TransferError }

// Returns the rectangle from one x to another, with y from 0 to 10.
pub fn band(west: Int, east: Int) -> List<Point> {
  [(west, 0), (east, 0), (east, 10), (west, 10)].map(((x, y)) => Point { x, y })
}

// Returns a transfer that leaves nothing unmapped.
pub fn delivered(received: [Int]) -> Transfer { Transfer { received, unmapped: 0 } }

// How a transfer ended, as a value that can be compared.
pub type Outcome = done(Transfer) | failed(TransferError)

pub fn outcome_of(transfer: fn() -> Transfer fails TransferError) -> Outcome {
  :done(transfer() catch e { return :failed(e) })
}
