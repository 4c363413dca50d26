// The yards: the places where cattle can be, and the lanes between them.

// A position in `Yards.places`.
pub type PlaceId = Size

// The places that cattle go through, in order, including both ends.
pub type Route = List<PlaceId>

pub fn destinations(routes: [Route]) -> List<PlaceId> { routes.map(route => route[route.size - 1]) }

pub type Kind =
  | pen       // holds one mob, and can be walked through while it's clear
  | paddock   // takes the groups that are bound for it, which then stay there
  | junction  // where lanes meet, and cattle can't stop
  | fixture   // the gate, one of its exits or the ramp, where a route can only begin or end

pub data Place {
  name: Text,
  kind: Kind,
  capacity: Size = 0,
  has_water: Bool = false,
  neighbors: List<PlaceId> = [],
}

pub fn Place.is_dry_pen(self) -> Bool { @kind is :pen and not @has_water }

// Every set of yards begins with the same fixtures, in this order.
const fixture_names: List<Text> = ["gate", "left", "middle", "right", "ramp"]
pub const gate: PlaceId = 0
pub const exits: [PlaceId; 3] = [1, 2, 3]
pub const ramp: PlaceId = 4

pub data Yards { places: List<Place> }

pub fn Yards.new() -> Yards {
  var yards = Yards { places: fixture_names.map(name => Place { name, kind: :fixture }) }
  for exit in exits { yards.add_lane(gate, exit) }
  yards
}

// Whether the fixtures are where `Yards.new` puts them, and nowhere else.
pub fn Yards.has_fixtures(self) -> Bool {
  @places.size > ramp and every at, place in @places { (place.kind is :fixture) == (at <= ramp) }
}

pub fn Yards.find(self, name: Str) -> PlaceId? { @places.find_where(place => place.name == name) }

// How many more a pen or a paddock holds, if each place has `heads`.
pub fn Yards.room_in(self, place: PlaceId, heads: [Size]) -> Size {
  @places[place].capacity - heads[place]
}

// Lanes run both ways.
pub fn Yards.add_lane(edit self, a: PlaceId, b: PlaceId) {
  @places[a].neighbors.push_unique(b)
  @places[b].neighbors.push_unique(a)
}

// The same yards, but cattle can only go through these places.
pub fn Yards.with_junctions_at(self, places: [PlaceId]) -> Yards {
  var yards = copy self
  for at in places {
    (yards.places[at].kind, yards.places[at].capacity) = (:junction, 0)
  }

  yards
}

// The same yards, as if these places and their lanes weren't there. The others keep their ids.
pub fn Yards.without(self, places: [PlaceId]) -> Yards {
  var yards = @with_junctions_at(places)
  for at, edit place in yards.places {
    place.neighbors.retain(other => not places.has(at) and not places.has(other))
  }

  yards
}

pub fn Yards.route_text(self, route: [PlaceId]) -> Text {
  route.map(place => @places[place].name).join(" > ")
}
