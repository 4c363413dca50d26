import ./samples { two_groups, two_pen_job }

test "remedies are the changes that lead to a plan" {
  expect remedies(two_pen_job("muster Yard\ngroup a 50\ngroup b 9\nmargin 10%"), 1000)
    == ["a margin of 0%", "pens twice the size"]
  expect remedies(two_pen_job(two_groups + "hours 06:00 06:20\ntruck day 1 06:00 takes 50 a"), 1000)
    == ["longer hours", "every truck a day later"]
  expect remedies(
    two_pen_job("pen C 50\nlane middle C\nmuster Yard\ngroup a 9\ngroup b 9\ngroup c 9"),
    1000,
  ) == ["water in every pen"]
}

test "a muster in several pens keeps its counts under a remedy" {
  spread = "pen C 60 water\nlane middle C\nlane gate A\nmuster Yard 90 A 9\n"
  expect remedies(two_pen_job(spread + "group a 90\ngroup b 9\nmargin 30%"), 1000)
    == ["pens twice the size"]
}

test "a remedy isn't given if the changed job would be refused" {
  // A file can't have a pen of over a million, or a later day than that.
  cramped = "muster Yard\ngroup a 60\ngroup b 9\n"
  expect remedies(two_pen_job(cramped + "pen Far 500000"), 1000) == ["pens twice the size"]
  expect remedies(two_pen_job(cramped + "pen Far 500001"), 1000) == []
  hurried = two_groups + "hours 06:00 06:20\ntruck day 1 06:00 takes 50 a\n"
  expect remedies(two_pen_job(hurried + "truck day 999999 06:00 takes 50 a"), 1000)
    == ["longer hours", "every truck a day later"]
  expect remedies(two_pen_job(hurried + "truck day 1000000 06:00 takes 50 a"), 1000)
    == ["longer hours"]
}

test "a remedy leaves the time as it is" {
  late = two_groups + "now day 2 17:50\n"
  expect remedies(two_pen_job(late), 1000) == ["water in every pen", "longer hours"]
  expect remedies(two_pen_job(two_groups + "hours 06:00 23:55\nnow day 2 23:50"), 1000)
    == ["water in every pen"]
}

test "a margin of 0% is no remedy for cattle that were counted" {
  expect remedies(two_pen_job("muster Yard counted\ngroup a 51\ngroup b 9\nmargin 10%"), 1000)
    == ["pens twice the size"]
}

test "a remedy may be what lets a group reach its pen" {
  swap = "pen C 30\nlane A C B\nlane A B\nmuster A\ngroup a 40 to B\nmuster B\ngroup b 40 to A"
  expect check(two_pen_job(swap, "")) succeeds
  expect remedies(two_pen_job(swap, ""), 1000) == ["pens twice the size"]
}
