import ./yards

// Returns what's wrong with a file, as "LINE: MESSAGE".
fn mistake(text: Str) -> Text {
  _ = parse(text) catch e { return "{e.line}: {e.message}" }
  "no mistake"
}

test "a lane joins each place to the next, both ways" {
  places = parse("pen A 50 water\njunction J\npaddock P 9\nlane gate A J P\nlane J A").yards.places
  expect places[yards.gate].neighbors == [1, 2, 3, 5]
  expect places[5..] == [
    Place { name: "A", kind: :pen, capacity: 50, has_water: true, neighbors: [yards.gate, 6] },
    Place { name: "J", kind: :junction, neighbors: [5, 7] },
    Place { name: "P", kind: :paddock, capacity: 9, neighbors: [6] },
  ]
}

test "comments, blank lines, tabs, CR LF and a byte-order mark change nothing" {
  expect parse("\u{feff}# Yards\r\n\r\n\tpen  A\t50 # dry\r\n") == parse("pen A 50")
}

test "mistakes in the yards" {
  expect mistake("\npen A") == "2: expected: pen NAME CAPACITY [water]"
  expect mistake("paddock A 5 wet") == "1: expected: paddock NAME CAPACITY [water]"
  expect mistake("junction") == "1: expected: junction NAME"
  expect mistake("lane gate") == "1: expected: lane PLACE PLACE..."
  expect mistake("pen gate 5") == "1: there's already a place named 'gate'"
  expect mistake("lane gate A") == "1: no place named 'A' is declared above this line"
  expect mistake("pen A 5\nlane A A") == "2: a lane can't join 'A' to itself"
  expect mistake("lane left ramp") == "1: 'left' and 'ramp' need a pen or a junction between them"
  expect mistake("pen \u{1b}A 5") == "1: this line has a control character"
  expect mistake("yard A 5").starts_with("1: 'yard' isn't one of: pen, paddock, junction, lane")
}

test "a number has to be in range" {
  word = each("0", "-1", "1000001", "99999999999999999999", "2,000", "1.5")
  expect mistake("pen A {word}")
    == "1: a capacity has to be a whole number from 1 to 1000000, not '{word}'"
}

// A herd's own lines begin at line 5.
const few_yards = "pen A 900\npen B 900\npaddock P 900\nmuster A\n"

test "young calves go where their mothers go, and weaners don't" {
  job = parse(
    few_yards + """
      group cows 100 to P
      group calves 60 mothers cows
      group weaners 30 mothers cows wean
      muster B
      group bulls 5 to P
      """
  )
  expect job.groups == [
    Group { name: "cows", estimate: 100, sent_to: 7 },
    Group { name: "calves", estimate: 60, stays_with: 0, sent_to: 7 },
    Group { name: "weaners", estimate: 30 },
    Group { name: "bulls", estimate: 5, sent_to: 7 },
  ]
  expect job.musters == [Muster { pens: [5], groups: [0, 1, 2] }, Muster { pens: [6], groups: [3] }]
  expect job.go_together(1, 0) and job.go_together(1, 3) and not job.go_together(0, 2)
}

test "trucks are put in order of arrival" {
  job = parse(few_yards + "group s 9\ntruck day 2 07:00 takes 5 s\ntruck day 1 15:30 takes 4 s")
  expect job.trucks
    == [Truck { arrives: 930, room: 4, group: 0 }, Truck { arrives: 1860, room: 5, group: 0 }]
}

test "settings, and a margin that rounds up" {
  job = parse(
    few_yards + """
      group a 100
      group b 1
      margin 10%
      hours 05:30 19:00
      pace gate 1
      pace ramp 2
      pace walk 3
      """
  )
  expect job.top_counts() == [110, 2]
  expect (job.day_starts, job.day_ends) == (330, 1140)
  expect (job.pace.gate, job.pace.ramp, job.pace.walk) == (1, 2, 3)
}

test "mistakes in the herd" {
  expect mistake("group a 1") == "1: a group needs a muster line above it"
  expect mistake(few_yards + "muster {each("P 1 B 1", "B 1 P 1")}") == "5: 'P' isn't a pen"
  expect mistake(few_yards + "muster gate") == "5: 'gate' isn't a pen"
  expect mistake(few_yards + "muster B 1 A 1") == "5: 'A' is already in a muster"
  expect mistake(few_yards + "muster B 1 B 1") == "5: 'B' is already in a muster"
  expect mistake(few_yards + "group a 1 to ramp") == "5: 'ramp' isn't a pen or a paddock"
  expect mistake(few_yards + "group a 1\ngroup a 2") == "6: there's already a group named 'a'"
  expect mistake(few_yards + "group a 1 wean").starts_with("5: expected: group NAME COUNT")
  expect mistake(few_yards + "group a 1 mothers a")
    == "5: no group named 'a' is declared above this line"
}

// The muster is on line 3.
fn muster_file(words: Str) -> Text {
  "pen A 100\npen B 200\nmuster {words}\ngroup a 90\ngroup b 50\n"
}

test "a muster has a count for each pen, which a lone pen may leave out" {
  expect parse(muster_file("B 40 A 100")).musters
    == [Muster { pens: [6, 5], pen_counts: [40, 100], groups: [0, 1] }]
  expect parse(muster_file("B 140")).musters[0].pen_counts == [140]
  expect parse(muster_file("A")).musters[0].pen_counts == []
  expect parse("pen 1 9\npen 2 9\nmuster 1 2 2 1\ngroup a 3").musters
    == [Muster { pens: [5, 6], pen_counts: [2, 1], groups: [0] }]
}

test "several pens without a count for each are shown the form" {
  words = each("", "A B", "A 140 B", "A B 140", "A B 70 70", "A 70 B A")
  expect mistake(muster_file(words))
    == "3: expected: muster PEN COUNT PEN COUNT..., or muster PEN for just one pen"
}

test "a muster is shown the form if a pen with a number for its name reads as a count" {
  pens = "pen 1 100\npen 2 100\npen 101 100\n"
  form = "(expected: muster PEN COUNT PEN COUNT..., or muster PEN for just one pen)"
  expect mistake(pens + "muster 1 2\ngroup a 140")
    == "4: this muster's counts come to 2, but its groups come to 140 {form}"
  expect mistake(pens + "muster 1 101\ngroup a 140")
    == "4: '1' has room for 100, and its count is 101 {form}"
}

test "a pen's count is a number that the pen has room for" {
  expect mistake(muster_file("B 39 A 101")) == "3: 'A' has room for 100, and its count is 101"
  expect mistake(muster_file("A 140")) == "3: 'A' has room for 100, and its count is 140"
  word = each("0", "-1", "1,000", "few")
  expect mistake(muster_file("A {word} B 140"))
    == "3: a count has to be a whole number from 1 to 1000000, not '{word}'"
}

test "each muster's counts add up to its own groups, or its line is the mistake" {
  expect mistake(muster_file("A 70 B 80"))
    == "3: this muster's counts come to 150, but its groups come to 140"
  expect mistake(muster_file("B 139") + "muster A 11\ngroup c 10")
    == "3: this muster's counts come to 139, but its groups come to 140"
  expect mistake(muster_file("B") + "\nmuster A 11\ngroup c 10")
    == "7: this muster's counts come to 11, but its groups come to 10"
  expect mistake(muster_file("B") + "muster A 11")
    == "6: this muster's counts come to 11, but its groups come to 0"
}

test "a file can't part young calves from their mothers, or keep weaners with them" {
  cows = few_yards + "group cows 9\n"
  expect mistake(cows + "muster B\ngroup calves 5 mothers cows")
    == "7: young calves have to be in the same muster as their mothers"
  expect mistake(cows + "group calves 5 mothers cows to P")
    == "6: young calves go where their mothers go, unless they're marked 'wean'"
  expect mistake(cows + "group calves 5 mothers cows\ntruck day 1 09:00 takes 9 calves")
    == "7: young calves travel on their mothers' truck, unless they're marked 'wean'"
  expect mistake(cows + "group calves 5 mothers cows\ngroup more 1 mothers calves")
    == "7: 'calves' are young calves, and not mothers"
  expect mistake("pen A 9\npen B 9\nmuster A 7 B 7\ngroup cows 9\ngroup calves 5 mothers cows")
    == "5: young calves need a muster in one pen, or some could be apart from their mothers"
  expect mistake(few_yards + "group cows 9 to P\ngroup weaners 5 mothers cows wean to P")
    == "6: calves that are being weaned can't go to their mothers' paddock"
}

test "mistakes in trucks and settings" {
  expect mistake("truck 1 09:00 5 a") == "1: expected: truck day DAY HH:MM takes COUNT GROUP"
  expect mistake(few_yards + "group a 1 to P\ntruck day 1 09:00 takes 5 a")
    == "6: 'a' are going to a paddock"
  expect mistake("hours 06:00 24:00") == "1: '24:00' isn't a time of day such as 06:30"
  expect mistake("hours 06:00:30 18:00") == "1: '06:00:30' isn't a time of day such as 06:30"
  expect mistake("hours 06:00 06:00") == "1: the day has to end after it starts"
  expect mistake("margin {each("5", "-1%", "101%", "")}")
    == "1: expected: margin PERCENT%, from 0% to 100%"
  expect mistake("pace run 5") == "1: expected: pace gate|ramp|walk HEAD_PER_HOUR"
  expect mistake("pace gate 5\npace ramp 5\npace gate 6") == "3: 'pace gate' is already set"
}

test "the time may be given once, anywhere in the file" {
  expect parse(few_yards).now is none
  expect parse("now day 2 10:30\n" + few_yards).now == 2070
  expect parse(few_yards + "group a 1\nnow day 1 00:00").now == 0
  expect mistake("now day 1 06:00\nnow day 1 06:00") == "2: 'now' is already set"
  expect mistake("now {each("", "10:30", "2 10:30", "day 2")}") == "1: expected: now day DAY HH:MM"
  expect mistake("now day 0 10:30").starts_with("1: a day has to be a whole number")
  expect mistake("now day 2 24:00") == "1: '24:00' isn't a time of day such as 06:30"
}

test "a truck for an earlier day is a mistake on its own line, wherever the time is given" {
  herd = few_yards + "group a 9\ntruck day 3 00:00 takes 5 a\ntruck day 2 23:59 takes 5 a\n"
  expect mistake(herd + "now day 2 23:59") == "no mistake"
  expect mistake(herd + "now day 3 10:00") == "7: this truck was for day 2, and it's now day 3"
  expect mistake("now day 4 00:00\n" + herd) == "7: this truck was for day 3, and it's now day 4"
}

test "a counted muster's groups and pens have no margin" {
  job = parse(muster_file("A 70 B 70 counted") + "pen C 20\nmuster C\ngroup c 10\nmargin 10%")
  expect job.top_counts() == [90, 50, 11]
  expect job.shares(job.musters[0], 140, job.margin_percent) == [70, 70]
  expect parse(muster_file(each("B counted", "B 140 counted")) + "margin 10%").top_counts()
    == [90, 50]
  expect mistake(muster_file(each("A B counted", "A 70 B counted", "B counted counted")))
    .starts_with("3: ")
}

test "a pen can be named counted" {
  expect parse("pen counted 9\nmuster counted").musters == [Muster { pens: [5] }]
  expect parse("pen counted 9\nmuster counted counted").musters
    == [Muster { pens: [5], is_counted: true }]
}

test "a muster may be in one paddock, if its groups are bound for it" {
  herd = "group cows 9 to P\ngroup calves 5 mothers cows\n"
  expect parse(few_yards + "muster {each("P", "P 14", "P counted")}\n" + herd).musters[1].pens
    == [7]
  for line in ["group bulls 2", "group bulls 2 to Q", "group bulls 2 mothers cows wean"] {
    expect mistake(few_yards + "paddock Q 9\nmuster P\n" + herd + line)
      == "9: 'bulls' are in P, and aren't bound for it"
  }

  expect mistake(few_yards + "muster P\nmuster P") == "6: 'P' is already in a muster"
}

test "a group may have a part in each muster, whose calves stay with that part" {
  herd = "group cows 10\ngroup calves 5 mothers cows\n"
  job = parse(
    few_yards + herd + "truck day 1 09:00 takes 40 cows\nmargin 10%\nmuster B counted\n" + herd
  )
  expect job.groups[2..] == [
    Group { name: "cows", estimate: 10, first_part: 0, is_counted: true },
    Group { name: "calves", estimate: 5, first_part: 1, stays_with: 2, is_counted: true },
  ]
  expect job.top_counts() == [11, 6, 10, 5]
  expect (job.family_members(job.trucks[0].group), job.load_size(0)) == ([0, 1, 2, 3], 32)
  expect mistake(few_yards + herd + "muster B\ngroup calves 5 mothers cows")
    == "8: young calves have to be in the same muster as their mothers"
  expect mistake(few_yards + herd + "muster B\ngroup cows 1\ngroup cows 2")
    == "9: there's already a group named 'cows'"
}

test "a group's lines have to agree after the count" {
  endings = ["", "to P", "mothers cows", "mothers cows wean", "mothers ewes wean"]
  (first, later) = (endings[each(0..5)], endings[each(0..5)])
  mothers = "group cows 1\ngroup ewes 1\n"
  found = mistake(few_yards + "{mothers}group a 1 {first}\nmuster B\n{mothers}group a 2  {later}")
  if first == later {
    expect found == "no mistake"
  } else {
    expect found.starts_with("11: the lines for 'a' have to agree")
  }
}

test "a group may be sent to a pen, with its young calves, and shares it with no other" {
  job = parse(few_yards + "group cows 9 to B\ngroup calves 5 mothers cows\ngroup bulls 2 to B")
  expect job.groups.all(group => group.sent_to == 6)
  expect job.go_together(0, 1) and not job.go_together(0, 2)
  expect mistake(few_yards + "group cows 9 to A\ngroup calves 5 mothers cows to A") == "no mistake"
}

test "the mistakes in sending a group to a pen are as for a paddock" {
  cows = few_yards + "group cows 9 to B\n"
  expect mistake(cows + "truck day 1 09:00 takes 9 cows") == "6: 'cows' are going to a pen"
  expect mistake(cows + "group calves 5 mothers cows to {each("A", "P")}")
    == "6: young calves go where their mothers go, unless they're marked 'wean'"
  expect mistake(cows + "group weaners 5 mothers cows wean to B")
    == "6: calves that are being weaned can't go to their mothers' pen"
  expect mistake(cows + "muster B\ngroup cows 1 {each("", "to A")}")
    == "7: the lines for 'cows' have to agree, and the first has 'to B' after its count"
  expect mistake(cows + "muster P\ngroup cows 1 to B")
    == "7: 'cows' are in P, and aren't bound for it"
  expect mistake(cows + "junction J\ngroup a 1 to J") == "7: 'J' isn't a pen or a paddock"
  expect mistake(cows + "group a 1 to C") == "6: no place named 'C' is declared above this line"
}
