import ./job_file
import ./mobs { Catalog }
import ./moves { Breadth, State }

// A truck takes some of the steers, from Wet first, and a pass takes the rest of Dry's to water.
// Returns that pass's handling as a search foresees it, and as it's scored.
fn handling_after_truck(herd: Str) -> (Int, Int) {
  job = job_file.parse("""
    margin 10%
    pen Wet 110 water
    pen Dry 220
    pen Far 220 water
    lane Wet ramp Dry gate
    lane left Far
    {herd}
    truck day 1 09:00 takes 105 steers
    """)
  var catalog = Catalog(job), tries = 0
  [loaded] = State.at_muster(job, catalog).loads(job, catalog, [:emptiest_first])
    else panic("there's one truck")
  breadth = Breadth { splits: 1, pennings: 1, layouts: 1 }
  [passed] = loaded.passes(job, edit catalog, catalog.mustered[0], breadth, edit tries)
    else panic("there's one way through the gate")
  (passed.handling, score_of(job, passed.steps()).handling)
}

test "a search foresees a pass's handling exactly, unless a truck has taken from several parts" {
  in_dry = "muster Dry\ngroup steers 200\n"
  expect handling_after_truck(in_dry) == (95, 95)
  expect handling_after_truck(in_dry + "muster Wet\ngroup steers 100") == (200, 195)
}
