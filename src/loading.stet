// The order in which a truck empties its group's pens.
import ./plan { LoadOrder }
import ./routing
import ./yards { PlaceId, Route, Yards, ramp }

// Those of the pens with water that have to be emptied to get the dry ones to the ramp. Where
// there's a choice, it spares the last of them.
fn in_the_way(
  yards: Yards,
  dry: [PlaceId],
  watered: [PlaceId],
  take is_blocked: List<Bool>,
) -> List<PlaceId> {
  for pen in dry + watered { is_blocked[pen] = false }
  for pen in reverse watered {
    is_blocked[pen] = true
    reached = routing.reach(yards, ramp, is_blocked)
    is_blocked[pen] = dry.all(other => reached.has(other))
  }

  watered.filter(pen => not is_blocked[pen])
}

// Routes to the ramp from these pens, which are given with their head. Returns none if any of them
// is cut off.
pub fn routes_to_ramp(
  yards: Yards,
  waiting: [(PlaceId, Size)],
  order: LoadOrder,
  take occupied: List<Bool>,
) -> List<Route>? {
  var pens = waiting.sorted_by(((_, head)) => head).map(((pen, _)) => pen)
  if order is :dry_first {
    dry = pens.filter(pen => not yards.places[pen].has_water)
    first = dry + in_the_way(yards, dry, pens.filter(pen => not dry.has(pen)), copy occupied)
    pens = first + pens.filter(pen => not first.has(pen))
  }

  routing.routes_out(yards, pens, ramp, occupied)
}
