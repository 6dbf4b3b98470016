# One pump runs while another stands by. They share a valve and a mechanic.
crews 1

part pump_a pump_b
  life weibull shape 2 scale 3000h
  repair uniform 2d to 6d
  start fails 3%

part valve
  life exponential mean 5y
  repair 6h

group pumps needs any of pump_a standby pump_b
system needs all of pumps valve
