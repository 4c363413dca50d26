import ./yards

// Returns what's wrong with a file, as "LINE: MESSAGE".
fn mistake(text: Str) -> Text {
  _ = parse(text) catch e { return "{e.line}: {e.message}" }
  "no mistake"
}

test "a lane joins each place to the next, both ways" {
  places = parse("pen A 50 water\njunction J\npaddock P 9\nlane gate A J P\nlane J A").yards.places
  expect places[yards.gate].neighbors == [5]
  expect places[5..] == [
    Place { name: "A", kind: :pen, capacity: 50, has_water: true, neighbors: [yards.gate, 6] },
    Place { name: "J", kind: :junction, neighbors: [5, 7] },
    Place { name: "P", kind: :paddock, capacity: 9, neighbors: [6] },
  ]
}

test "comments, blank lines, tabs, CR LF and a byte-order mark change nothing" {
  expect parse("\u{feff}# Yards\r\n\r\n\tpen  A\t50 # dry\r\n") == parse("pen A 50")
}

test "mistakes in the yards" {
  expect mistake("\npen A") == "2: expected: pen NAME CAPACITY [water]"
  expect mistake("paddock A 5 wet") == "1: expected: paddock NAME CAPACITY [water]"
  expect mistake("junction") == "1: expected: junction NAME"
  expect mistake("lane gate") == "1: expected: lane PLACE PLACE..."
  expect mistake("pen gate 5") == "1: there's already a place named 'gate'"
  expect mistake("lane gate A") == "1: no place named 'A' is declared above this line"
  expect mistake("pen A 5\nlane A A") == "2: a lane can't join 'A' to itself"
  expect mistake("lane left ramp") == "1: 'left' and 'ramp' need a pen or a junction between them"
  expect mistake("pen \u{1b}A 5") == "1: this line has a control character"
  expect mistake("yard A 5").starts_with("1: 'yard' isn't one of: pen, paddock, junction, lane")
}

test "a number has to be in range" {
  word = each("0", "-1", "1000001", "99999999999999999999", "2,000", "1.5")
  expect mistake("pen A {word}")
    == "1: a capacity has to be a whole number from 1 to 1000000, not '{word}'"
}
