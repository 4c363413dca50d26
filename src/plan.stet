// A plan: what the crew does, one step at a time. It names no head counts, so that the same
// instructions work however the estimates turn out.
import ./job { GroupId, Time, TruckId }
import ./yards { PlaceId, Route }

// One of the gate's three ways. Each route is used until the pen at its end is full.
pub data Way { exit: PlaceId, groups: List<GroupId>, routes: List<Route> }

// A whole mob goes through the gate. Each feed empties one of its pens, in order.
pub data Pass { feeds: List<Route>, ways: List<Way> }

// One pen is emptied into others, without the gate. Each is filled before the next.
pub data Walk { groups: List<GroupId>, routes: List<Route> }

// Taking the emptiest pen first clears pens soonest. Dry pens first leaves the fewest without
// water.
pub type LoadOrder = emptiest_first | dry_first

// A truck is filled from its group's pens. Each is emptied before the next. The crew only goes by
// the routes, and `order` is how they were chosen.
pub data Load { truck: TruckId, routes: List<Route>, order: LoadOrder = :emptiest_first }

pub type Work = pass(Pass) | walk(Walk) | load(Load)
pub data Step { starts: Time, ends: Time, work: Work }

pub fn Pass.groups(self) -> List<GroupId> {
  claim every group in result {
    any way in @ways { way.groups.has(group) }
  }

  @ways.flat_map(way => way.groups).sorted()
}
