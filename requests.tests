import ./wire { Laptop, Tally }

// A report that names all that its laptop lacks.
fn asking(laptop: Laptop, wanted: [u32]) -> Report {
  Report { laptop, missing: u32(wanted.size), tally: Tally {}, wanted, can_rebuild: true }
}

// Returns the blocks of each packet in a round.
fn packets(reports: [Report]) -> List<List<u32>> {
  var requests = Requests.new(), wanted = BitSet.new(), groups = List<List<u32>>()
  for report in reports {
    requests.note(report)
    for block in report.wanted { wanted.add(block) }
  }

  while wanted.first_from(0) is some(first) {
    group = requests.group(u32(first), wanted)
    for block in group { expect wanted.remove(block) }
    groups.push(group)
  }

  groups
}

test "blocks that different laptops lack share a packet, and two of one laptop's don't" {
  expect packets([asking(0, [0]), asking(1, [1]), asking(2, [3])]) == [[0, 1, 3]]
  expect packets([asking(0, [0, 1]), asking(1, [1, 3])]) == [[0, 3], [1]]
}

test "a laptop's two reports in one round are kept apart too" {
  expect packets([asking(0, [0]), asking(0, [1]), asking(1, [2])]) == [[0, 2], [1]]
}

test "a packet stands for twelve blocks at most" {
  reports = List.filled_by(25, laptop => asking(laptop, [u32(laptop)]))
  expect packets(reports).map(group => group.size) == [12, 12, 1]
}

test "a block goes plain if any laptop that asked for it can't rebuild" {
  block = u32(each(0..3))
  plain = Report { ..asking(3, [block]), can_rebuild: false }
  groups = packets([asking(0, [0]), plain, asking(1, [1]), asking(2, [2])])
  expect groups.size == 2 and groups.has([block])
}

test "a laptop may lack any block beyond the end of a request that was cut short" {
  short = Report { ..asking(0, [2, 4]), missing: 3 }
  expect packets([short, asking(1, [3, 5])]) == [[2, 3], [4], [5]]
  expect packets([short, asking(1, [0]), asking(2, [5])]) == [[0, 2], [4], [5]]
}

type SmallBlock = u32 where it < 24
type Limit = Int where 1 <= it <= 8
data Pupil { lacks: List<SmallBlock>, limit: Limit, can_rebuild: Bool }

test "each laptop can use every packet that has a block that it asked for" (class: List<Pupil>) {
  reports = List.filled_by(class.size, laptop => {
    pupil = class[laptop]
    gaps = List.filled_by(24, at => u32(at)).filter(block => pupil.lacks.any(gap => gap == block))
    report = asking(laptop, gaps.first_items(pupil.limit))
    Report { ..report, missing: u32(gaps.size), can_rebuild: pupil.can_rebuild }
  })

  for group in packets(reports) {
    for laptop, pupil in class {
      if not group.any(block => reports[laptop].wanted.has(block)) { continue }
      expect group.count(block => pupil.lacks.any(gap => gap == block)) == 1
      expect pupil.can_rebuild or group.size == 1
    }
  }
}
