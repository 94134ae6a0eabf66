First pan (100.00% explained)
  partial   293.70 Hz  strength  9000  decay  2.1/s   +0.2 cents
  partial   587.40 Hz  strength  5000  decay  3.0/s   +0.2 cents
  partial   881.20 Hz  strength  1500  decay  5.0/s   +0.4 cents
  envelope  587.40 Hz  strength  5001  decay 18.0/s
Second pan (100.00% explained)
  partial   293.55 Hz  strength  8000  decay  2.4/s   -0.6 cents
  partial   593.10 Hz  strength  6000  decay  3.2/s  +17.0 cents  beats 1.3/s
  missing
  extra     594.40 Hz  strength  3500  decay  3.8/s  beats 1.3/s
  extra     440.30 Hz  strength   350  decay  1.2/s  likely A4
Together
  587.40 Hz against 593.10 Hz beats 5.7/s, with roughness 0.07
  587.40 Hz against 594.40 Hz beats 7.0/s, with roughness 0.05
A take of the second pan
  0.50 to 1.65 s, damped: 100.00% explained
  2.20 to 2.95 s, damped: clipped
  3.50 to 4.99 s, struck again: 100.00% explained
  5.00 to 7.00 s, the take ended: 100.00% explained
Verdict of 3 accepted strikes
  1 x the pitch:  -0.6 cents (-0.6 to -0.6), heard in 3, beats in 0
  2 x the pitch: +17.0 cents (+17.0 to +17.0), heard in 3, beats in 3
  3 x the pitch: missing
The best is the one at 5.00 s
  partial   293.55 Hz  strength  7941  decay  2.4/s   -0.6 cents
  partial   593.10 Hz  strength  5982  decay  3.2/s  +17.0 cents  beats 1.3/s
  missing
  extra     594.40 Hz  strength  3494  decay  3.8/s  beats 1.3/s
  extra     440.30 Hz  strength   317  decay  1.2/s  likely A4
