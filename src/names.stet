// Many names in one block of bytes, which takes a third of the memory of a list of Texts.
import sorted/numbers

pub type Names { pub readonly bytes: List<u8> = [], ends: List<Size> = [0] }
  claim @ends.size > 0 and every end in @ends { end <= @bytes.size }
  claim every at in 1..@ends.size { @ends[at - 1] <= @ends[at] }

pub fn Names.new() -> Names { Names {} }
pub inline fn Names.count(self) -> Size { @ends.size - 1 }

pub inline fn Names.at(self, index: Size) -> [u8] {
  require index < @count()
  claim never panics

  @bytes[@ends[index]..@ends[index + 1]]
}

pub inline fn Names.prefetch_place(self, index: Size) { @ends.prefetch(index) }

pub inline fn Names.push(edit self, name: [u8]) {
  @bytes.extend(name)
  @ends.push(@bytes.size)
}

pub fn Names.reserve(edit self, count: Size, bytes: Size) {
  @bytes.reserve_exact(bytes)
  @ends.reserve_exact(count)
}

pub fn Names.extend(edit self, more: Names) {
  start = @bytes.size
  @ends.append(more.ends[1..].map(end => Size(start + end)))
  @bytes.extend(more.bytes)
}

// This is true only if no name is there twice. It's very rarely false otherwise.
pub fn Names.are_surely_distinct(self) -> Bool {
  claim if result {
    every later in 0..@count() {
      every earlier in 0..later { @at(earlier) != @at(later) }
    }
  }

  var hashes = @hashes()
  spec unsorted = hashes
  numbers.sort_u64s(edit hashes)
  for at in 1..hashes.size {
    invariant every later in 0..min(at, hashes.size) {
      every earlier in 0..later { hashes[earlier] < hashes[later] }
    }

    if hashes[at - 1] == hashes[at] { return false }
  }

  proof permutation_distinct(hashes, unsorted, each => each)
  true
}

fn Names.hashes(self) -> List<u64> {
  claim result.size == @count()
  claim every index, each in result { each == hash(@at(index)) }

  var hashes = List.filled(@count(), u64(0))
  hashes.parallel_chunks(8192, (first, edit part) => {
    for at, edit each in part { each = hash(@at(first + at)) }
  })

  hashes
}

inline fn hash(name: [u8]) -> u64 {
  var state = u64(name.size), at = 0
  while at + 8 < name.size {
    state = scramble(state) ^ name.load_le64(at)
    at += 8
  }

  last = if name.size >= 8 { name.load_le64(name.size - 8) } else { name.load_le64_padded() }
  scramble(state) ^ last
}

inline fn scramble(state: u64) -> u64 {
  odd: u64 = 0x9e37_79b9_7f4a_7c15
  (state *% odd) ^ state.mul_high(odd)
}
