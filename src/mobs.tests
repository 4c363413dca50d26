import ./job_file

fn herd() -> Job {
  job_file.parse("""
    pen A 5000
    paddock P 5000
    margin 10%
    muster A
    group cows 30 to P
    group steers 900
    group calves 20 mothers cows
    group bulls 10 to P
    group heifers 800
    group culls 5
    group weaners 700 mothers cows wean
    truck day 1 09:00 takes 5 culls
    truck day 2 09:00 takes 5 culls
    truck day 3 09:00 takes 5 culls
    """)
}

test "groups that end up together are one lot" {
  catalog = Catalog(herd())
  expect catalog.lots.map(lot => lot.groups) == [[0, 2, 3], [1], [4], [5], [6]]
  expect (catalog.lots[0].estimate, catalog.lots[0].most) == (60, 66)
  expect catalog.least_possible() == 2465 + 765
}

test "a lot leaves with the truck that has room for the last of its margin" {
  expect Catalog(herd()).lots.map(lot => lot.leaves)
    == [0, never_leaves, never_leaves, 1440 + 540, never_leaves]
}

test "each ranking puts its own aim first" {
  var catalog = Catalog(herd())
  found = catalog.splits_of(catalog.mustered[0])
  [thriftiest, roomiest, promptest] = found.rankings
  expect found.all[thriftiest[0]] == [[1], [2], [0, 3, 4]]
  expect found.all[roomiest[0]] == [[1, 2, 3, 4], [0]]
  expect found.all[promptest[0]].has([3])
}
