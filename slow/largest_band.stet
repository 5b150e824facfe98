// The test of the largest pieces, with as many of them as a band may have. It takes over a minute.
import ../test/largest

fn main() { largest.try_band(piece_count: 100) }
