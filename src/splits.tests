type Head = Size where 1 <= it <= 1000
type FewLots = List<Head> where 1 <= it.size <= 6
type ManyLots = List<Head> where 1 <= it.size <= 14

fn in_order(count: Size) -> List<Size> { List.filled_by(count, lot => Size(lot)) }

// Tries every way to send the lots through the gate, pass after pass.
fn least_by_trying_all(heads: [Size]) -> Int {
  if heads.size <= 1 { return 0 }
  var least = Int.max_value()
  for code in 0..Int(3).pow(heads.size - 1) {
    var ways = List.filled(3, List<Size>())
    for lot, head in heads { ways[code / Int(3).pow(lot) % 3].push(head) }
    if ways.any(way => way.size == heads.size) { continue }
    least = min(least, heads.sum() + ways.sum(way => least_by_trying_all(way)))
  }

  least
}

test "the largest lots go through the gate once" {
  expect least_handling([500]) == 0
  expect least_handling([500, 1]) == 501
  expect least_handling([900, 10, 800, 20]) == 1730 + 30
  expect least_handling([10, 900, 20, 800, 30]) == 1760 + 60
}

test "no order of passes has less handling" (lots: FewLots) {
  heads = lots.map(head => Size(head))
  expect least_handling(heads) == least_by_trying_all(heads)
}

test "a small mob is split in every way, once each" {
  expect candidates([5], [0]) == [[[0]]]
  expect candidates([1, 2, 3], in_order(3)).size == 5
  expect candidates(List.filled(7, 1), in_order(7)).size == 365
}

test "each split has every lot once, and one of them is the best" (lots: ManyLots) {
  heads = lots.map(head => Size(head))
  splits = candidates(heads, in_order(heads.size))
  expect splits.all(
    split => split.size <= 3 and split.flat_map(way => way).sorted() == in_order(heads.size)
  )
  costs =
    splits.map(split => heads.sum() + split.sum(way => least_handling(way.map(lot => heads[lot]))))
  if heads.size > 1 { expect costs.min() == least_handling(heads) }
}
