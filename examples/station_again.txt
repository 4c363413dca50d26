# The job in station.txt, stopped partway through its first pass. The first truck is running late.
now day 1 08:15
margin 10%
hours 06:00 18:00
pace gate 500

# The yards
pen Holding 2400 water
pen North 900 water
pen Cooler 700 water
pen South 450
pen Trough 250 water
pen Sick 60 water
paddock River 1200 water
junction Forcing
junction NorthLane
junction SouthLane
junction BackLane

lane Holding Forcing gate
lane left NorthLane North BackLane
lane NorthLane River
lane middle Cooler BackLane
lane right SouthLane South BackLane
lane SouthLane Trough BackLane
lane SouthLane Sick
lane Forcing BackLane ramp

# Still to go through the gate
muster Holding
group breeders 310 to River
group calves 140 mothers breeders
group steers 210
group weaners 130 mothers breeders wean
group heifers 95
group cull-cows 70
group bulls 25
group strays 20

# Out by the left exit
muster River counted
group breeders 310 to River
group calves 140 mothers breeders

# Out by the middle exit
muster Cooler counted
group steers 210

# Out by the right exit, and still mixed
muster Sick 60 Trough 250 South 30
group weaners 130 mothers breeders wean
group heifers 95
group cull-cows 70
group bulls 30
group strays 15

# The trucks
truck day 1 15:00 takes 240 steers
truck day 1 14:00 takes 240 steers
truck day 2 09:00 takes 160 cull-cows
truck day 2 13:00 takes 70 bulls
