// A rising list of positions, packed so that one of 2,000 takes at most 500 bytes. Each line of a
// path has one, and a plain list would take 16,000.

// Which of the eight positions from `8 * index` on are in the list. An incident's quota of servers
// keeps the index within a byte.
data Chunk { index: u8, bits: u8 } where bits != 0

// Two that have the same positions are equal.
pub type Positions { chunks: List<Chunk> }
pub Positions is Equal

pub spec fn Positions.items(self) -> [Int] { items_of(@chunks) }

spec fn items_of(chunks: [Chunk]) -> [Int] {
  last = chunks.last() else return []
  items_of(chunks[..chunks.size - 1]) + items_below(last, 8)
}

spec fn items_below(chunk: Chunk, bit: Int) -> [Int] {
  if bit <= 0 or bit > 8 { return [] }
  earlier = items_below(chunk, bit - 1)
  if is_set(chunk.bits, bit - 1) { earlier + [8 * chunk.index + bit - 1] } else { earlier }
}

fn is_set(bits: u8, bit: Int) -> Bool { 0 <= bit < 8 and ((bits >> bit) & 1) == 1 }

pub fn Positions.new() -> Positions {
  claim result.items().size == 0

  Positions { chunks: [] }
}

// Adds a position that's no less than any so far. Adding the last again changes nothing.
pub fn Positions.add(edit self, at: Size) {
  spec before = (old self).items()
  claim if every earlier in before { earlier < at } { @items() == before + [at] }
  claim if before.last() == at { @items() == before }

  chunk = Chunk { index: u8(at / 8), bits: u8(1) << (at % 8) }
  if @chunks.last()?.index == chunk.index {
    @chunks[@chunks.size - 1].bits |= chunk.bits
  } else {
    @chunks.push(chunk)
  }
}

pub fn Positions.list(self) -> List<Size> {
  claim result == @items()

  var found = List<Size>()
  for done, chunk in @chunks {
    for bit in 0..8 {
      invariant found == items_of(@chunks[..done]) + items_below(chunk, bit)

      if is_set(chunk.bits, bit) { found.push(8 * Int(chunk.index) + bit) }
    }
  }

  found
}
