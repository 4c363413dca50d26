# Two thousand head at Coolibah Bore.
margin 10%
hours 06:00 18:00
pace gate 500

# The yards
pen Holding 2400 water
pen North 900 water
pen Cooler 700 water
pen South 450
pen Trough 250 water
pen Sick 60 water
paddock River 1200 water
junction Forcing
junction NorthLane
junction SouthLane
junction BackLane

lane Holding Forcing gate
lane left NorthLane North BackLane
lane NorthLane River
lane middle Cooler BackLane
lane right SouthLane South BackLane
lane SouthLane Trough BackLane
lane SouthLane Sick
lane Forcing BackLane ramp

# The herd
muster Holding
group breeders 620 to River
group calves 280 mothers breeders
group steers 420
group weaners 260 mothers breeders wean
group heifers 190
group cull-cows 140
group bulls 55
group strays 35

# The trucks
truck day 1 12:00 takes 240 steers
truck day 1 14:00 takes 240 steers
truck day 2 09:00 takes 160 cull-cows
truck day 2 13:00 takes 70 bulls
