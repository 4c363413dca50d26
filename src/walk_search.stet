// Looks for walks that empty some pens into other places, as a pass with one way would. The order
// matters, since cattle in any of those may be in the way.
import ./plan { Step }
import ./routing
import ./yards { PlaceId, Route, Yards }

// How many wrong turns the search may take. That covers every order of a few pens, and keeps a mob
// in dozens from taking all day.
const max_wrong_turns = 1000

type WalkSearch {
  yards: read Yards,
  pens: [PlaceId],
  ends: [PlaceId],
  seen: Set<List<Size>> = Set(),
  wrong_turns: Int = 0,
}

// Whether the ends that aren't cut off have room for the cattle that are still to go.
fn WalkSearch.could_finish(self, heads: [Size]) -> Bool {
  waiting = @pens.filter(pen => heads[pen] > 0)
  var is_blocked = heads.map(head => head > 0)
  for pen in waiting { is_blocked[pen] = false }
  open = @ends.filter(end => {
    reached = routing.reach(@yards, end, is_blocked)
    waiting.any(pen => reached.has(pen))
  })

  open.sum(end => @yards.room_in(end, heads)) >= waiting.sum(pen => heads[pen])
}

// Goes on from these routes, which have left `heads` in each place.
fn WalkSearch.finish(
  edit self,
  heads: [Size],
  routes: [Route],
  plan_with: fn([List<Route>]) -> List<Step>?,
) -> List<Step>? {
  if not @seen.add(copy heads) or not @could_finish(heads) { return none }
  var pens = @pens.filter(pen => heads[pen] > 0)
  if pens.is_empty() {
    return plan_with(routes.chunks_by(route => route[0]).map(own => copy own))
  }

  // A walk goes on until its pen is empty.
  if routes.last() is some(last) and heads[last[0]] > 0 { pens = [last[0]] }
  for pen in pens {
    reached = routing.reach(@yards, pen, heads.map(head => head > 0))
    for end in @ends {
      moved = min(heads[pen], @yards.room_in(end, heads))
      if moved == 0 or not reached.has(end) { continue }
      var next = copy heads
      next[pen] -= moved
      next[end] += moved
      if @finish(next, routes + [reached.route_to(end)], plan_with) is some(plan) { return plan }
      @wrong_turns += 1
      if @wrong_turns > max_wrong_turns { return none }
    }
  }

  none
}

// Each place begins with `heads`. This offers `plan_with` the routes of each walk, for one order
// after another, and returns the first plan that it makes of them.
pub fn find_walks(
  yards: Yards,
  heads: [Size],
  pens: [PlaceId],
  ends: [PlaceId],
  plan_with: fn([List<Route>]) -> List<Step>?,
) -> List<Step>? {
  var search = WalkSearch { yards, pens, ends }
  search.finish(heads, [], plan_with)
}
