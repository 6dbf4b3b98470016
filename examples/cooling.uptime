# A plant's cooling water: a duty pump with a standby, three tower fans, and a diesel for power cuts.
crews 1

part pump_a pump_b
  life weibull shape 2 scale 6000h
  repair lognormal median 36h sigma 0.6
  start fails 3%
  maintenance every 120d takes 8h

part fan_1 fan_2 fan_3
  life weibull shape 1.5 scale 9000h
  repair uniform 1d to 4d

part feeder
  life exponential mean 2y
  repair lognormal median 4h sigma 0.8

part diesel
  life exponential mean 1000h
  repair 12h
  start fails 5%

part header_valve
  life weibull shape 3 scale 15y
  repair 6h

group power needs any of feeder standby diesel
group pumps needs any of pump_a standby pump_b
group fans needs 2 of fan_1 fan_2 fan_3

# Power is named twice, but there's only one of it.
group circulation needs all of power pumps header_valve
group tower needs all of power fans

system needs all of circulation tower
