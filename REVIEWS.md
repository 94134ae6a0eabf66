# Reviews

## 2027-01-09, at b92d2e3

Two bugs. Neither is in the choice that a following target makes among the table's tones.

**Tried,** from a C caller: about 3,400 drawn takes that follow a tone, with splits, glides, swells, knocks, hum,
hands and strikes on a ringing note. 2,500 odd recordings through both calls, from 1 to 22 kHz and 8 to 24 bits,
with gaps, cuts, offsets and small buffers. By hand: bad and extreme frequencies to follow, 60 targets on one tone,
dropouts, echoes, rolls, 100 strikes, a minute of silence, 30 s at 192 kHz, and `compare` both ways round. Nothing
panicked or took minutes, and the resynthesis plus the leftover was always the recording.

Inputs are written as in the ticket. A recording has 44,100 samples a second and 16 bits, lasts 2.5 s, is struck at
0.5 s, and has hiss of RMS 3, unless that's given. A tone (f, a, d, p) is a × exp(−d t) × cos(2π f t + p). In a glide
of c cents, each tone's t becomes t + g × (1 − exp(−2 d t)) / (2 d) in the cosine, where g = 2^(c/1200) − 1. The
targets are 1, 2 and 3 times the pitch, within 50 cents. "The plain D" is (293.7, 9000, 2.5, 0), (587.5, 5000, 3.5, 1)
and (881, 1500, 6, 2), at a pitch of 293.66.

### Bug 1. A take hears a hand on a free note with a split octave and a slight glide

- **Input:** `analyze_take` at a pitch of 880, with one strike of (880, 1500, 3.5, 0), (1760, 2500, 6, 1),
  (1765, 3000, 6, 1) and (2640, 1500, 5, 2). All glide by 10 cents. Nothing touches the note.
- **Right answer:** one strike that lasts until the take ends, with the octave at 1,765 Hz and +4.9 cents, beating 5
  times a second. NOTES.md's rule 12 says so, and README.md finds no such error in 100 takes at 20 or 40 cents.
  `analyze` gives that table for the same samples, and so does the take if nothing glides.
- **What it did:** with 19 of 20 draws of the hiss, the strike is `damped` at 0.60 s. In 8 it's then refused as
  `too_short`, so every target is missing. In 11 it's accepted, and **the verdict puts the octave at +8.3 to +11.9
  cents, where there's no tone.** Its `explained` was over 0.999 in the two that I looked at.
- Following doesn't help. With a glide of 15 cents, strikes at 0.5, 2.5 and 4.5 in 6.5 s, and the octave following
  1,760 Hz, all three are `damped` after 0.1 s. The verdict runs from −2.2 to +4.6 cents, for a tone that's at 0.0.
- It happened to 7 of 288 such notes, with pitches of 440 to 880, gaps of 3 or 5 Hz and glides of 10 to 30 cents.

### Bug 2. One echo gives false tones, false beats and false neighbors

- **Input:** the plain D, plus the same sound 30 ms later at 0.3 of its level, as from a wall 5 m away. The
  neighbors are 277.18 and 311.13 Hz, within 30 cents. Either call shows it.
- **Right answer:** three partials, no beat and no neighbor, since an echo adds no frequency. NOTES.md's rule 6 says
  that the tones are those that were played, and README.md doesn't name echoes among the things that spoil a table.
- **What it did:** there are extras at 280.3, 310.2 and 605.4 Hz, of strengths 7,700, 6,500 and 3,700, which decay
  at over 70 per second. **The first two are flagged as the two neighbors, and the octave beats 18 times a second.**
  `explained` is 0.98. For a take of three such strikes, the verdict says that the octave beats in all three.
- An echo of 0.1 still flags both neighbors, with an `explained` of 0.998. Delays of 50 and 80 ms give false tones
  too, and 10 and 20 ms don't. The partials' cents stay right to 0.3.

### Known gaps that could hurt a tuner, for the owner to decide

README.md or NOTES.md names each of these. None comes with a refusal or a flag.

1. **A real twin can be an `envelope` row, and then can't be followed.** The pitch is 65.4, with (65.4, 9000, 2.5, 0),
   (130.8, 5000, 8, 1) and (131.9, 4000, 8, 0). The last two are 14.5 cents apart. Following 131.9 gives 130.8 Hz. In a
   take where their strengths change places, the verdict mixes them, from 0.0 to +14.5, which the ticket set out to
   stop. With the strengths exchanged and a tolerance of 10 cents, an octave that follows 130.8 is `missing`, though
   that tone is in the table at a strength of 4,000. That's at odds with NOTES.md's rule 2.
2. **A gliding pair can lose the followed tone.** At 16 kHz and a pitch of 293.7, (293.7, 9000, 2.5, 0),
   (587.4, 4000, 8, 1) and (589.4, 1200, 8, 0) glide by 20 cents. Following 589.4 gives 587.3 Hz, and the twin is an
   `envelope` row. The followed tone was over 2 cents off in 4 of 324 such pairs, and in 9 of 100 drawn ones whose twin
   was 20 to 40 dB fainter.
3. **Following can prefer a false tone to the real one.** The plain D is struck at 0.5 and 4.2 in 6.7 s, with a hand
   of 40/s at 3.7, when it's as faint as the hiss. With 1 of 6 draws of the hiss, the hand is missed and leaves two
   false tones at 293.96 Hz, of strength 48. A fundamental that follows 294 takes one, at +1.8 cents, over the real
   tone of strength 9,000 at +0.2. With nothing followed, the cents are right.
4. **A strike that lacks the followed tone gives another.** The plain D is struck three times, with (591, 1500, 3, 0)
   in the first and the last. Following 591, the octave is heard in 3, from +0.5 to +10.8.
5. **A hand can count as an accepted strike.** That happened in 2 of 80 gliding takes under hum of 10 to 60, and in 1
   of 360 where the note had faded to about the level of the hiss. One such strike moved the lowest cents by 0.6.
6. **A tilted cut is accepted.** The plain D without its twelfth is cut at 7,000, and high-passed at 20 Hz. It gets 181
   rows, and a twelfth of strength 1,900 that was never played. `explained` is 0.9998.
7. **A missed strike or hand adds false tones.** A second strike at 0.06 of the first, 0.3 s after it, gives a take ten
   false rows. A hand at 1.5 s gives `analyze` a fundamental that beats and is 1.4 cents off. `explained` is over 0.999.
8. **Another sound can pass for a partial.** A pan at 595 Hz that starts 50 ms after the first strike is the verdict's
   octave, at +22.5 cents, for a note that has none. So is hum at 600 Hz for `analyze`, at +37, in a strike of 0.8 s with
   50 ms before it.
