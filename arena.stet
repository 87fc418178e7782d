// The bytes of all the pages. Only this module can write to them, and it tallies what it writes, so
// that a claim can limit how much a step really copies.

pub spec data Tally { bytes: Int }

pub type Arena { pub readonly bytes: List<u8>, pub readonly written: ProofOnly<Tally> }
  // A method that left something out of the tally would change too many bytes.
  claim every method {
    @bytes.size == old @bytes.size
      and differences(old @bytes, @bytes) <= @written.bytes - old @written.bytes
  }

pub fn Arena.new(size: Size) -> Arena {
  Arena { bytes: List.filled(size, u8(0)), written: proof_only(Tally { bytes: 0 }) }
}

pub fn Arena.write(edit self, start: Int, message: [u8]) {
  proved require 0 <= start <= @bytes.size - message.size
  claim never panics
  claim @bytes == (old @bytes)[..start] + message + (old @bytes)[start + message.size..]

  @bytes[start..start + message.size].copy_from(message)
  @written = proof_only(Tally { bytes: @written.bytes + message.size })
  proof differences_are_few(old @bytes, @bytes, start, message.size, @bytes.size)
}

pub fn Arena.copy_within(edit self, from: Int, to: Int, count: Int) {
  spec before = old @bytes
  proved require count >= 0 and 0 <= from <= @bytes.size - count and 0 <= to <= @bytes.size - count
  claim never panics
  claim @bytes == before[..to] + before[from..from + count] + before[to + count..]
  claim @written.bytes == old @written.bytes + count

  @bytes.copy_items(from, to, count)
  @written = proof_only(Tally { bytes: @written.bytes + count })
  proof differences_are_few(before, @bytes, to, count, @bytes.size)
}

spec fn differences(before: [u8], after: [u8]) -> Int {
  range_list(0, after.size).count(at => before.get(at) != after.get(at))
}

proof fn differences_are_few(before: [u8], after: [u8], start: Int, count: Int, end: Int) {
  require 0 <= start, 0 <= count, 0 <= end
  require every at in 0..end {
    start <= at < start + count or before.get(at) == after.get(at)
  }

  claim range_list(0, end).count(at => before.get(at) != after.get(at))
    <= min(count, max(end - start, 0))

  if end > 0 { differences_are_few(before, after, start, count, end - 1) }
}
