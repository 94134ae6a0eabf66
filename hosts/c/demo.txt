First pan (100.00% explained)
  partial   293.70 Hz  strength  9000  decay  2.1/s   +0.2 cents
  partial   587.40 Hz  strength  5000  decay  3.0/s   +0.2 cents
  partial   881.20 Hz  strength  1500  decay  5.0/s   +0.4 cents
  envelope  587.40 Hz  strength  5001  decay 18.0/s
Second pan (100.00% explained)
  partial   293.55 Hz  strength  8000  decay  2.4/s   -0.6 cents
  partial   593.10 Hz  strength  6000  decay  3.2/s  +17.0 cents  beats 1.3/s
  missing
  extra     594.40 Hz  strength  3500  decay  3.8/s  beats 1.3/s
  extra     440.30 Hz  strength   350  decay  1.2/s  likely A4
Together
  587.40 Hz against 593.10 Hz beats 5.7/s, with roughness 0.07
  587.40 Hz against 594.40 Hz beats 7.0/s, with roughness 0.05
