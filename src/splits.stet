// How to divide a mob at the gate, before any pens are chosen. A mob is given here as the sizes of
// its lots, and a lot as its position in that list.

// The lots that take each of the gate's ways.
pub type Split = List<List<Size>>

// Up to this many lots, every split is tried. Seven have 365, and each one more triples that.
const max_lots_tried_in_full = 7

data Bundle { head: Int, lots: List<Size> }

// This is Huffman's method for a code with three symbols. It bundles the smallest lots first, so
// that they're the last to be parted, and the largest go through the gate the fewest times. Returns
// the first pass of the best order, and the head through the gate in all its passes.
fn best_order(heads: [Size]) -> (Split, Int) {
  var bundles = List.filled_by(heads.size, lot => Bundle { head: heads[lot], lots: [lot] })
  var handling = 0
  while bundles.size > 3 {
    bundles.sort_by(bundle => -bundle.head)

    // With an even number of lots, one pass has to use only two ways. It should be the smallest.
    smallest = bundles.split_off(bundles.size - if bundles.size % 2 == 0 { 2 } else { 3 })
    head = smallest.sum(bundle => bundle.head)
    bundles.push(Bundle { head, lots: smallest.flat_map(bundle => bundle.lots) })
    handling += head
  }

  (bundles.map(bundle => bundle.lots), if heads.size > 1 { handling + heads.sum() } else { 0 })
}

// The fewest head through a three-way gate that can part these lots, given all the pens they need.
pub fn least_handling(heads: [Size]) -> Int { best_order(heads).1 }

// A split as the way that each lot takes.
type Ways = List<u8>

// Numbers the ways in order of first use, so that splits that are the same look the same.
fn to_split(ways: [u8]) -> Split {
  var order = List<u8>(), split = Split()
  for lot, way in ways {
    if order.find(way) is some(at) {
      split[at].push(lot)
    } else {
      order.push(way)
      split.push([lot])
    }
  }

  split
}

fn every_choice(lots: Size) -> List<Ways> {
  var choices: List<Ways> = [[0]]
  for _ in 1..lots {
    choices = choices.flat_map(ways => [ways + [0], ways + [1], ways + [2]])
  }

  choices
}

// Cuts a row of lots in one or two places.
fn cuts(row: [Size]) -> List<Ways> {
  var choices = List<Ways>()
  for first in 1..row.size {
    for second in first..row.size {
      var ways: Ways = List.filled(row.size, 0)
      for at, lot in row { ways[lot] = u8(at >= first) + u8(at >= second) }
      choices.push(ways)
    }
  }

  choices
}

// Takes off none, one or two of the lots, and leaves the rest together.
fn peelings(lots: Size) -> List<Ways> {
  var choices: List<Ways> = [List.filled(lots, 0)]
  for first in 0..lots {
    for second in first..lots {
      var ways: Ways = List.filled(lots, 0)
      ways[first] = 1
      ways[second] = 2
      choices.push(ways)
    }
  }

  choices
}

// The best split, and those in which one lot takes another way.
fn near_best(heads: [Size]) -> List<Ways> {
  var best: Ways = List.filled(heads.size, 0), choices = List<Ways>()
  for way, lots in best_order(heads).0 {
    for lot in lots { best[lot] = u8(way) }
  }

  for lot in 0..heads.size {
    for way in 0..3 {
      var ways = copy best
      ways[lot] = u8(way)
      choices.push(ways)
    }
  }

  choices
}

// The splits that are worth trying. They include the best one, and one that sends every lot the
// same way. `leaving_order` lists the lots from the first that will leave the yards to the last.
pub fn candidates(heads: [Size], leaving_order: [Size]) -> List<Split> {
  require heads.size >= 1 and leaving_order.size == heads.size

  choices = if heads.size <= max_lots_tried_in_full {
    every_choice(heads.size)
  } else {
    by_size = leaving_order.sorted_by(lot => heads[lot])
    near_best(heads) + peelings(heads.size) + cuts(leaving_order) + cuts(by_size)
  }

  Set.of(choices.map(ways => to_split(ways))).keys()
}
