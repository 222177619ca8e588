// Who has asked for each block in this round, and so which blocks may share a packet.
//
// A laptop can use a combined repair only if it has all of the blocks but one. The teacher knows
// that it has those that its report passes over, and knows nothing of those beyond the report's
// end.

import bitset { BitSet }
import ./wire { Report, max_combined }

const past_every_block = 1 << 32

type Bound = Int where 0 <= it <= past_every_block

// The laptops that asked for a block. Below `known_below`, each lacks only what it asked for.
data Demand { laptops: BitSet = BitSet.new(), known_below: Bound = past_every_block }

// It holds one round's requests, so its size depends on the class and the pace, and not the lesson.
pub type Requests { demands: Map<u32, Demand> = Map(), laptops: BitSet = BitSet.new() }

pub fn Requests.new() -> Requests { Requests {} }

// Only blocks below this may share a packet with one that the report asks for.
fn known_below(report: Report) -> Bound {
  if not report.can_rebuild { return 0 }
  if report.wanted.size >= report.missing { return past_every_block }
  last = report.wanted.last() else return 0
  Int(last) + 1
}

pub fn Requests.note(edit self, report: Report) {
  bound = known_below(report)
  for block in report.wanted {
    edit demand = @demands.get_or_insert(block, Demand {})
    demand.laptops.add(report.laptop)
    demand.known_below = min(demand.known_below, bound)
  }

  if not report.wanted.is_empty() { @laptops.add(report.laptop) }
}

// Returns the blocks for one packet, in order: `first`, and each later one in `wanted` that fits.
pub fn Requests.group(self, first: u32, wanted: BitSet) -> List<u32> {
  var blocks: List<u32> = [first]
  own = @demands.get(first) else return blocks

  // A block that everyone asked for, as most new ones are, needs no search.
  if own.laptops.has_all(@laptops) { return blocks }

  var laptops = copy own.laptops, bound = own.known_below
  for block in wanted.iter_from(Int(first) + 1) {
    if block >= bound or blocks.size == max_combined { break }
    demand = @demands.get(u32(block)) else continue
    if block >= demand.known_below or demand.laptops.has_any(laptops) { continue }

    blocks.push(u32(block))
    laptops.add_all(demand.laptops)
    bound = min(bound, demand.known_below)
  }

  blocks
}
