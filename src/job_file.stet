// Reads a job file. README.md describes its lines.
import ./job { Job }
import ./yards { Kind, Place, PlaceId }

// Far more than any station needs, and small enough that no total can overflow.
const max_number = 1_000_000

pub data Mistake { line: Int, message: Text }

// A mistake whose line isn't known yet.
data BadLine { message: Text }

table Keyword | usage: Str {
  pen         | "pen NAME CAPACITY [water]"
  paddock     | "paddock NAME CAPACITY [water]"
  junction    | "junction NAME"
  lane        | "lane PLACE PLACE..."
}

fn bad(message: Str) -> BadLine { BadLine { message } }
fn Keyword.misused(self) -> BadLine { bad("expected: {@usage}") }

fn read_number(word: Str, what: Str) -> Size {
  if word.to_int() is some(number) and 1 <= number <= max_number { return number }
  fail bad("{what} has to be a whole number from 1 to {max_number}, not '{word}'")
}

type Reader { job: Job = Job {} }

fn Reader.place_named(self, name: Str) -> PlaceId {
  @job.yards.find(name) else fail bad("no place named '{name}' is declared above this line")
}

fn Reader.add_place(edit self, take place: Place) {
  if @job.yards.find(place.name) is not none {
    fail bad("there's already a place named '{place.name}'")
  }

  @job.yards.places.push(place)
}

fn Reader.read_enclosure(edit self, keyword: Keyword, kind: Kind, words: [Str]) {
  has_water = words is [_, _, "water"]
  if words.size != 2 and not has_water { fail keyword.misused() }
  capacity = read_number(words[1], "a capacity")
  @add_place(Place { name: words[0], kind, capacity, has_water })
}

fn Reader.read_lane(edit self, words: [Str]) {
  if words.size < 2 { fail Keyword.lane.misused() }
  for at in 1..words.size {
    from = @place_named(words[at - 1])
    to = @place_named(words[at])
    if from == to { fail bad("a lane can't join '{words[at]}' to itself") }
    if @job.yards.places[from].kind is :fixture and @job.yards.places[to].kind is :fixture {
      fail bad("'{words[at - 1]}' and '{words[at]}' need a pen or a junction between them")
    }

    @job.yards.add_lane(from, to)
  }
}

fn Reader.read_line(edit self, line: Str) {
  all_words = line.cut('#').0.words().list()
  first = all_words.first() else return
  if all_words.any(word => word.chars.any(c => c.is_unsafe_to_print())) {
    fail bad("this line has a control character")
  }

  keyword = Keyword.from_name(first)
    else fail bad("'{first}' isn't one of: {Keyword.all.map(known => known.name).join(", ")}")

  words = all_words[1..]
  match keyword {
    :pen => @read_enclosure(keyword, :pen, words)
    :paddock => @read_enclosure(keyword, :paddock, words)
    :junction => {
      [name] = words else fail keyword.misused()
      @add_place(Place { name, kind: :junction })
    }
    :lane => @read_lane(words)
  }
}

pub fn parse(text: Str) -> Job {
  var reader = Reader {}
  for index, line in text.trim_prefix("\u{feff}").lines() {
    reader.read_line(line) catch e { fail Mistake { line: index + 1, message: e.message } }
  }

  reader.job
}
