# Notes

## Open questions
None.

## Rules that must always hold
Rules 3 and 6 to 10 hold within the limits that README.md gives.

1. No tone is counted for two targets.
2. A target with nothing above the noise is reported as missing. One whose tone was heard isn't, unless
   that tone is another target's, hum or an envelope term.
3. A strike with a cut that's still flat is refused, even if it was clipped below full scale and has
   hiss on it. A tilted cut needn't be found. A clean strike isn't refused as clipped.
4. The resynthesis plus the leftover is the recording, sample for sample, trailing zeros included. That
   goes for one strike and for a take, whose strikes never overlap.
5. A call that's refused leaves the caller's buffers as they were.
6. The frequencies, strengths and decays are those that were played. A partial's pitch is the one that
   it settles at, and a real close pair is two tones, even if both glide.
7. A tone that no strike of the recording started or made louder is never a partial.
8. A partial that's heard isn't hidden by a sound that has stopped. In a take, it isn't missing just
   because the note was still ringing when it was struck.
9. A note that rings freely is one strike, even if it beats, swells or glides, or has a split partial that
   glides. Another sound's stopping is never a strike.
10. An echo gives no tone, beat or neighbor that wasn't played.
11. The verdict counts each accepted strike once, and no refused one.
12. Following never changes the tones that are fitted, or a strike's onset, end or refusal.

## Other rules
- A recording is one channel of integers, 8 to 24 bits deep.
- Zeros at a recording's end cut the ringing short unless the 2 ms before them stay within one step
  of zero. That goes even for a single zero. `analyze` plays the table's tones on through those zeros,
  so the leftover has their opposite there. A take ends where they begin.
- One step short of the lowest value counts as full scale, and an exactly flat peak takes 4 samples.
  The refusal names the first such sample. For a cut under hiss, it names one on the longest flat peak,
  trying the high side first. A peak that the recording's start or end interrupts doesn't count toward
  the rule for such a cut. If that rule finds a cut on just one side, it's named before an exactly flat
  peak on the other.
- The onset is where the power at least doubles. With no such place, it's the first sample. Rumble
  that surges at the very end looks like a late strike, and is refused as too short.
- A sound before the strike is passed over if it has at most a tenth of the strike's energy, and the
  strike is 15 dB louder than the 20 ms before it. A tone that held its level for 0.1 s and then stopped may
  have as much energy as the strike, or any amount if it was steady.
- If the strike's tones were already ringing before the onset, as when a recording is trimmed and the
  note swells, the onset moves back to where they begin. `too_short` is judged before that.
- The fit skips the first 10 ms, and all that comes before an echo, but tones are described and played from
  the onset. One that fades by over a neper in the skipped time gets the strength that fits the whole
  strike best.
- A tone has an amplitude of at least one step, and decays by at most 100 per second. Anything else
  stays in the leftover, as do a thump and the recorder's offset.
- A thump that's a clear decaying sine doesn't count as noise. Any other knock does.
- The noise is measured near each tone, and counts as no more than 100 dB below the whole strike.
- A pitch is a glide only if it settles at least an eighth as fast as its tone fades, by a quarter
  within the strike, and at no more than 200 per second. Up to three tones are told apart where a
  glide is. If another of the note's tones glides, a pair that glides together only has to fit as well as
  steady tones do. Targets, neighbors, beats and clashes all go by where a tone settles.
- Once the targets that follow a frequency have chosen, the other tones, strongest first, each go to the
  nearest free target whose tolerance they're in, or in a tie to the first. Two targets that follow nothing
  then trade tones if that puts them in order of frequency.
- A tone that dies before it has drifted a radian from a clearer one is an `envelope` term. A tone
  that predates the strike is `hum`. So is one that surely takes over 30 s to fade by 60 dB, in a
  strike of a second or more. Neither kind is assigned, beats or is flagged as a neighbor's.
- If another sound began in the last second before the strike, only the part since then is searched for
  what was already sounding. For `analyze`, a note that's struck again, but comes out no louder, is hum.
- Hum that drifts is listed as about two rows for each harmonic, and the rest stays in the leftover.
- An envelope term belongs to the nearest tone that's clearer than it. Targets, beats and clashes go by
  the energy that a tone and its terms have together. A row's `amplitude` and `rank` are its own.
- A neighbor may ring at its fundamental, octave or twelfth. Of matches within 10 cents of the
  nearest, the lowest harmonic wins, and then the nearer. A partial is flagged only if it's over 10
  cents nearer to a neighbor than to its target.
- Two tones beat if they come within 20 dB of each other, after half a beat and before they've
  faded by 30 dB, and are at most 38 Hz plus 4.2% apart.
- Resynthesis rounds the sum of the tones once, and stops at plus or minus 2^30.
- A take's strike is checked for clipping from the sample before its onset to its end. A clipped knock
  between strikes spoils none. A strike that's both clipped and too short is listed as clipped.
- Zeros in the middle of a take, as a gate's, end a strike as damped.
- In a take, a tone that comes on during a strike and outlasts it is a row of hum, unless it's near a tone
  that's ringing. Then it's a switch, as one that stops is. The part of a strike that's fitted starts within
  0.6 s of its onset.
- A hand has to stop tones that have a quarter of the power of all that fade. If it leaves a
  target's tone as it was, it has to stop some tone that has no other close beside it.
- In a take, hum is looked for since the last strike, its clipping, a switch, or 0.1 s after its hand. If a
  hand leaves under 0.3 s for that, it's looked for before the hand instead. With under 0.1 s, it's whatever
  was hum before the last strike, unless that was switched off. A hand isn't taken to stop it.
- A take's strike keeps the settled pitch and the decay of an earlier strike's glide, if they fit it as
  well to within a ten-thousandth of its energy.
- If `analyze` would take a knock for a lone strike's onset, a take has the strike's own, when the two
  are over 50 ms apart.
- A strike's `explained` is the share that its filled rows explain, so room for rows changes it.
- A take needs at least as many verdicts as targets, and as many rows for each strike. With no room
  for strikes it needs no table. Spare strikes, rows and verdicts are left alone.
