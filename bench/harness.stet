// What the benchmarks share: their argument, and the digests of their results.

// Returns the number of columns that the command line asks for, or `usual` if it has no argument.
// For any other command line, it says how to run the program, and returns none.
pub fn read_columns(program: Str, usual: Int) -> Int? {
  match Env.args() {
    [] => usual
    [word] if word.to_int() is some(n) and 8 <= n <= 20_000 => n
    else => {
      Log.line("usage: {program} [COLUMNS], with from 8 to 20000 columns")
      none
    }
  }
}

// Adds some numbers to a digest. The scripts in test/ have the digests that they expect.
pub fn digest(so_far: u64, numbers: [Int]) -> u64 {
  var hash = so_far
  for n in numbers { hash = (hash.rotate_left(29) ^ u64.wrap(n)) *% 0x1_0000_01b3 }
  hash
}
