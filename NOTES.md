# Notes

## Open questions
- The spec doesn't say what a sample is. We take one channel of integers, 8 to 24 bits deep, with
  one strike in each recording.
- The spec doesn't say what "above the noise" is. We take 15 dB over the noise near the tone.
- The spec asks why pans sound rough *together*, but only describes one strike. We also compare
  the tables of two strikes.

## Rules that must always hold
1. No tone is counted for two targets.
2. A target with nothing above the noise is reported as missing, and one whose tone was heard isn't.
3. A clipped strike is refused.
4. The table's resynthesis plus the leftover is my recording, sample for sample.
5. A call that's refused leaves my buffers as they were.
6. The frequencies, strengths and decays are those that were played, even for a close pair.
