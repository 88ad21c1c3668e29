// How many satellites a memory limit allows. How many connections it allows is in `talk.options`.

// A satellite is never dropped and its updates are never refused, so it's given its share of the
// memory limit in advance. The longest set takes about 700 bytes, and twice that while a checkpoint
// holds the one that it replaced. The rest is for requests and replies.
const memory_per_satellite = 3 << 10

pub fn satellites_that_fit(memory_limit: Int?) -> Size {
  most = 1_000_000
  if memory_limit is some(limit) { (limit / memory_per_satellite).clamp(0, most) } else { most }
}

// The least memory limit, in whole megabytes, that has room for this many.
pub fn megabytes_for(satellites: Size) -> Int {
  claim if 1 <= satellites <= 1_000_000 {
    satellites_that_fit((result - 1) << 20) < satellites <= satellites_that_fit(result << 20)
  }

  satellites.mul_div(memory_per_satellite, 1 << 20, :up)
    else panic("that's fewer megabytes than satellites")
}
