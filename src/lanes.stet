// What the lanes allow while the yards are empty. No plan can take cattle any further than this.
import ./routing { reach_when_empty }
import ./yards { PlaceId, Yards, exits, gate, ramp }

pub type Lanes {
  yards: read Yards,
  by_gate: List<PlaceId>,      // the pens and paddocks that have a route to the gate
  beyond_gate: List<PlaceId>,  // where cattle can end up once they're through it
  pub readonly usable_exits: Int,
  pub readonly is_ramp_usable: Bool,
}

// The pens and paddocks that a place has a route to.
fn enclosures_by(yards: Yards, start: PlaceId) -> List<PlaceId> {
  reached = reach_when_empty(yards, start).nearest_first
  reached.filter(place => yards.places[place].kind is :pen | :paddock)
}

pub fn Lanes.new(yards: Yards) -> Lanes {
  by_exits = exits.map(exit => enclosures_by(yards, exit))
  by_ramp = enclosures_by(yards, ramp)

  // A truck only loads cattle from a pen.
  var beyond_gate = by_exits.flatten()
  if by_ramp.any(place => yards.places[place].kind is :pen and beyond_gate.has(place)) {
    beyond_gate.push(ramp)
  }

  Lanes {
    yards,
    by_gate: enclosures_by(yards, gate),
    beyond_gate,
    usable_exits: by_exits.count(places => not places.is_empty()),
    is_ramp_usable: not by_ramp.is_empty(),
  }
}

pub fn Lanes.lead_anywhere(self, place: PlaceId) -> Bool {
  not @yards.places[place].neighbors.is_empty()
}

pub fn Lanes.lead_to_gate(self, pen: PlaceId) -> Bool { @by_gate.has(pen) }

// Where the cattle in this pen can end up. Mixed ones have to take the gate, and sorted ones may
// also walk, or stay where they are.
pub fn Lanes.ends_from(self, pen: PlaceId, is_mixed: Bool) -> List<PlaceId> {
  var ends = List<PlaceId>()
  if @lead_to_gate(pen) { ends.extend(@beyond_gate) }
  if not is_mixed { ends.extend(reach_when_empty(@yards, pen).nearest_first) }
  ends
}
