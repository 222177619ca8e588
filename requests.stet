// Who has asked for each block in this round, and so which blocks may share a packet.
//
// A laptop can use a combined repair only if it has all of the blocks but one. The teacher knows
// that it has those that its report passes over, and knows nothing of those beyond the report's
// end.

import bitset { BitSet }
import ./wire { Report, max_combined }

const past_every_block = 1 << 32

type Bound = Int where 0 <= it <= past_every_block

// The laptops that asked for a block. Below `known_below`, each lacks only what it asked for.
data Demand { laptops: BitSet = BitSet.new(), known_below: Bound = past_every_block }

// It holds one round's requests, so its size depends on the class and the pace, and not the lesson.
pub type Requests { demands: Map<u32, Demand> = Map(), laptops: BitSet = BitSet.new() }

pub fn Requests.new() -> Requests { Requests {} }

pub spec fn Requests.has(self, laptop: Int, block: u32) -> Bool {
  @demands.get(block) is some(demand) and demand.laptops.has(laptop)
}

// Only blocks below this may share a packet with this one.
pub spec fn Requests.bound(self, block: u32) -> Int {
  @demands.get(block)?.known_below else past_every_block
}

// Whether each laptop that asked for `block` is known to have `other`, and can use that.
pub spec fn Requests.allows(self, block: u32, other: u32) -> Bool {
  other < @bound(block) and every laptop: Int { not (@has(laptop, block) and @has(laptop, other)) }
}

// Whether these are the earlier requests, and this report's.
pub spec fn Requests.adds(self, before: Requests, report: Report) -> Bool {
  every block: u32 {
    spec is_named = report.wanted.has(block)
    @bound(block)
        == (if is_named {
          min(before.bound(block), known_below(report))
        } else {
          before.bound(block)
        })
      and every laptop: Int {
        @has(laptop, block) == (before.has(laptop, block) or (is_named and laptop == report.laptop))
      }
  }
}

// Only blocks below this may share a packet with one that the report asks for.
pub fn known_below(report: Report) -> Bound {
  claim every block: u32 {
    (block < result) == (report.can_rebuild and report.covers(block))
  }

  if not report.can_rebuild { return 0 }
  if report.wanted.size >= report.missing { return past_every_block }
  last = report.wanted.last() else return 0
  Int(last) + 1
}

pub fn Requests.note(edit self, report: Report) {
  claim @adds(old self, report)

  bound = known_below(report)
  for done, block in report.wanted {
    invariant every other: u32 {
      spec is_named = report.wanted[..done].has(other)
      @bound(other)
          == (if is_named { min((old self).bound(other), bound) } else { (old self).bound(other) })
        and every laptop: Int {
          @has(laptop, other)
            == ((old self).has(laptop, other) or (is_named and laptop == report.laptop))
        }
    }

    edit demand = @demands.get_or_insert(block, Demand {})
    demand.laptops.add(report.laptop)
    demand.known_below = min(demand.known_below, bound)
  }

  if not report.wanted.is_empty() { @laptops.add(report.laptop) }
}

// Returns the blocks for one packet, in order: `first`, and each later one in `wanted` that fits.
pub fn Requests.group(self, first: u32, wanted: BitSet) -> List<u32> {
  claim 1 <= result.size <= max_combined and result[0] == first
  claim every at in 1..result.size {
    wanted.has(result[at]) and every before in 0..at { result[before] < result[at] }
  }

  // **Usable.**
  claim every block in result {
    every other in result { block == other or @allows(block, other) }
  }

  var blocks: List<u32> = [first]
  own = @demands.get(first) else return blocks

  // A block that everyone asked for, as most new ones are, needs no search.
  if own.laptops.has_all(@laptops) { return blocks }

  var laptops = copy own.laptops, bound = own.known_below
  var next = Int(first) + 1
  while wanted.first_from(next) is some(block) {
    invariant every one in blocks {
      one < next and bound <= @bound(one) and every laptop: Int {
        if @has(laptop, one) { laptops.has(laptop) }
      }
    }

    next = block + 1
    if block >= bound or blocks.size == max_combined { break }
    demand = @demands.get(u32(block)) else continue
    if block >= demand.known_below or demand.laptops.has_any(laptops) { continue }

    blocks.push(u32(block))
    laptops.add_all(demand.laptops)
    bound = min(bound, demand.known_below)
  }

  blocks
}
