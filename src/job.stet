// All that the crew knows before it starts.
import ./yards { Yards }

pub data Job { yards: Yards = Yards.new() }
