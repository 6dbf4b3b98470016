crews 1
interrupt for outages               # optional

part pump_a pump_b                  # two parts that are alike
  life weibull shape 2 scale 6000h  # running time until it fails
  repair lognormal median 36h sigma 0.6
  start fails 3%                    # optional, for a standby
  maintenance every 120d takes 8h   # optional, and may end with a grace, as in `grace 7d`

part valve
  life exponential mean 15y
  repair uniform 2h to 6h
  priority 1                        # optional, from 1 (most urgent) to 9, and otherwise 5

group pumps needs any of pump_a standby pump_b
system needs all of pumps valve
