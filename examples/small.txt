margin 10%

pen Holding 900 water
pen North 350 water
pen Middle 250 water
pen South 200
paddock River 600 water
junction Lane

lane gate Holding Lane ramp
lane left River
lane middle Middle North Lane
lane right South Lane

muster Holding
group cows 300 to River
group calves 120 mothers cows
group steers 200
group weaners 90 mothers cows wean
group bulls 20

truck day 1 10:00 takes 220 steers
