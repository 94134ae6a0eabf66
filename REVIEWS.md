# Reviews

Bugs 1, 2, 4 and 5 below have since been fixed. Bugs 3 and 6 are still open.

## 2027-01-09, at b92d2e3

Two bugs. Neither is in the choice that a following target makes among the table's tones.

**Tried,** from a C caller: about 3,400 drawn takes that follow a tone, with splits, glides, swells, knocks, hum,
hands and strikes on a ringing note. 2,500 odd recordings through both calls, from 1 to 22 kHz and 8 to 24 bits,
with gaps, cuts, offsets and small buffers. By hand: bad and extreme frequencies to follow, 60 targets on one tone,
dropouts, echoes, rolls, 100 strikes, a minute of silence, 30 s at 192 kHz, and `compare` both ways round. Nothing
panicked or took minutes, and the resynthesis plus the leftover was always the recording.

Inputs are written as in the ticket. A recording has 44,100 samples a second and 16 bits, lasts 2.5 s, is struck at
0.5 s, and has hiss of RMS 3, unless that's given. A tone (f, a, d, p) is a × exp(−d t) × cos(2π f t + p). In a glide
of c cents, each tone's t becomes t + g × (1 − exp(−2 d t)) / (2 d) in the cosine, where g = 2^(c/1200) − 1. The
targets are 1, 2 and 3 times the pitch, within 50 cents. "The plain D" is (293.7, 9000, 2.5, 0), (587.5, 5000, 3.5, 1)
and (881, 1500, 6, 2), at a pitch of 293.66.

### Bug 1. A take hears a hand on a free note with a split octave and a slight glide

- **Input:** `analyze_take` at a pitch of 880, with one strike of (880, 1500, 3.5, 0), (1760, 2500, 6, 1),
  (1765, 3000, 6, 1) and (2640, 1500, 5, 2). All glide by 10 cents. Nothing touches the note.
- **Right answer:** one strike that lasts until the take ends, with the octave at 1,765 Hz and +4.9 cents, beating 5
  times a second. NOTES.md's rule 12 says so, and README.md finds no such error in 100 takes at 20 or 40 cents.
  `analyze` gives that table for the same samples, and so does the take if nothing glides.
- **What it did:** with 19 of 20 draws of the hiss, the strike is `damped` at 0.60 s. In 8 it's then refused as
  `too_short`, so every target is missing. In 11 it's accepted, and **the verdict puts the octave at +8.3 to +11.9
  cents, where there's no tone.** Its `explained` was over 0.999 in the two that I looked at.
- Following doesn't help. With a glide of 15 cents, strikes at 0.5, 2.5 and 4.5 in 6.5 s, and the octave following
  1,760 Hz, all three are `damped` after 0.1 s. The verdict runs from −2.2 to +4.6 cents, for a tone that's at 0.0.
- It happened to 7 of 288 such notes, with pitches of 440 to 880, gaps of 3 or 5 Hz and glides of 10 to 30 cents.

### Bug 2. One echo gives false tones, false beats and false neighbors

- **Input:** the plain D, plus the same sound 30 ms later at 0.3 of its level, as from a wall 5 m away. The
  neighbors are 277.18 and 311.13 Hz, within 30 cents. Either call shows it.
- **Right answer:** three partials, no beat and no neighbor, since an echo adds no frequency. NOTES.md's rule 6 says
  that the tones are those that were played, and README.md doesn't name echoes among the things that spoil a table.
- **What it did:** there are extras at 280.3, 310.2 and 605.4 Hz, of strengths 7,700, 6,500 and 3,700, which decay
  at over 70 per second. **The first two are flagged as the two neighbors, and the octave beats 18 times a second.**
  `explained` is 0.98. For a take of three such strikes, the verdict says that the octave beats in all three.
- An echo of 0.1 still flags both neighbors, with an `explained` of 0.998. Delays of 50 and 80 ms give false tones
  too, and 10 and 20 ms don't. The partials' cents stay right to 0.3.

### Known gaps that could hurt a tuner, for the owner to decide

README.md or NOTES.md names each of these. None comes with a refusal or a flag.

1. **A real twin can be an `envelope` row, and then can't be followed.** The pitch is 65.4, with (65.4, 9000, 2.5, 0),
   (130.8, 5000, 8, 1) and (131.9, 4000, 8, 0). The last two are 14.5 cents apart. Following 131.9 gives 130.8 Hz. In a
   take where their strengths change places, the verdict mixes them, from 0.0 to +14.5, which the ticket set out to
   stop. With the strengths exchanged and a tolerance of 10 cents, an octave that follows 130.8 is `missing`, though
   that tone is in the table at a strength of 4,000. That's at odds with NOTES.md's rule 2.
2. **A gliding pair can lose the followed tone.** At 16 kHz and a pitch of 293.7, (293.7, 9000, 2.5, 0),
   (587.4, 4000, 8, 1) and (589.4, 1200, 8, 0) glide by 20 cents. Following 589.4 gives 587.3 Hz, and the twin is an
   `envelope` row. The followed tone was over 2 cents off in 4 of 324 such pairs, and in 9 of 100 drawn ones whose twin
   was 20 to 40 dB fainter.
3. **Following can prefer a false tone to the real one.** The plain D is struck at 0.5 and 4.2 in 6.7 s, with a hand
   of 40/s at 3.7, when it's as faint as the hiss. With 1 of 6 draws of the hiss, the hand is missed and leaves two
   false tones at 293.96 Hz, of strength 48. A fundamental that follows 294 takes one, at +1.8 cents, over the real
   tone of strength 9,000 at +0.2. With nothing followed, the cents are right.
4. **A strike that lacks the followed tone gives another.** The plain D is struck three times, with (591, 1500, 3, 0)
   in the first and the last. Following 591, the octave is heard in 3, from +0.5 to +10.8.
5. **A hand can count as an accepted strike.** That happened in 2 of 80 gliding takes under hum of 10 to 60, and in 1
   of 360 where the note had faded to about the level of the hiss. One such strike moved the lowest cents by 0.6.
6. **A tilted cut is accepted.** The plain D without its twelfth is cut at 7,000, and high-passed at 20 Hz. It gets 181
   rows, and a twelfth of strength 1,900 that was never played. `explained` is 0.9998.
7. **A missed strike or hand adds false tones.** A second strike at 0.06 of the first, 0.3 s after it, gives a take ten
   false rows. A hand at 1.5 s gives `analyze` a fundamental that beats and is 1.4 cents off. `explained` is over 0.999.
8. **Another sound can pass for a partial.** A pan at 595 Hz that starts 50 ms after the first strike is the verdict's
   octave, at +22.5 cents, for a note that has none. So is hum at 600 Hz for `analyze`, at +37, in a strike of 0.8 s with
   50 ms before it.

## 2027-01-09, at 616e7bf

A second look at the same code, where the review above didn't go. Four more bugs.

**Tried,** from a C caller: about 4,200 drawn recordings as takes, from 16 to 48 kHz and at 16 and 24 bits. They had
short, trimmed, quiet and rumbling strikes, very slow and very fast decays, firm hands, and notes of up to 30 tones.
7,400 lone strikes, most of them quiet, at 8 and 16 bits. By hand: offsets, truncated samples, clicks, fades, reference
tones, other notes, clipped strikes among clean ones, long takes with a buzz or crackle, and `compare` across rates and
levels. Nothing panicked, and the resynthesis plus the leftover was always the recording.

Inputs are written as above. "A steady tone (f, a)" is a × cos(2π f t), from the recording's start unless that's given.

### Bug 3. A clean, quiet strike gets a pair of false tones, and one can take the target

- **Input:** a pitch of 65.4, with (65.4, 31, 2.7, 4), (130.8, 37, 4.6, 5) and (196.2, 22, 2.4, 3), at 8 bits and
  **with no hiss**. That's most of an 8-bit recording's range. Either call shows it, and so do the same samples as 16 bits.
- **Right answer:** three partials at 0.0 cents, with no beat, by NOTES.md's rule 6. It gives that with hiss of 0.3.
- **What it did:** **the fundamental is 64.65 Hz, at −19.9 cents,** with a strength of 35 and no decay. An extra has the
  same frequency and strength. The real fundamental is another extra, which beats. `explained` is 0.9998.
- At 16 bits with no hiss, (196, 660, 5, 2), (392, 571, 4.9, 2) and (588, 373, 3.7, 0) at a pitch of 196 get two such
  extras at 589.3 Hz, and the twelfth beats 1.3 times a second.
- Of 1,000 drawn 8-bit strikes with no hiss and strengths of up to 40, 6 had a partial over 4 cents off, and 17 more had
  a false beat. At 16 bits it was 1 and 11 for strengths of up to 150, and 0 and 2 for up to 1,000. With hiss of 0.1, one
  fundamental was 40 cents off. None went wrong with hiss of 0.3 or 3, so a noisy recorder is safe from it.

### Bug 4. A tone that stopped before the strike makes a real partial missing

- **Input:** a recording of 3.5 s has a steady tone (881, 2000), such as a tuner's reference, that's switched off at
  1.2 s. The plain D is struck at 1.5 s, after 0.3 s of nothing but hiss. Either call shows it.
- **Right answer:** the twelfth is 881 Hz at 0.0 cents, by NOTES.md's rule 2. The strike started it from silence.
  README.md looks for hum in the last second, but calls a tone hum only if the strike made it no louder.
- **What it did:** with 10 of 10 draws of the hiss, **the twelfth is `missing`.** Its tone is listed at a strength of
  1,500 and a decay of 6, as `hum` with `predates_strike` set.
- A reference of 1,000, fainter than the partial, does the same in 10 of 10 takes, and in 7 for `analyze`. A silence of
  0.4 s still fools `analyze`, and one of 0.5 s fools neither call.
- A pan does it too, for `analyze`: (883, 2000, 0.5, 0) from the start, stopped by a hand of 40/s at 1.2 s, hides a
  twelfth of strength 500.

### Bug 5. A take counts a tone that stops as a strike

- **Input:** a take of 6 s has the plain D, struck once at 0.5 s, and a steady tone (440, 1000) that's switched off at 1.5 s.
- **Right answer:** one strike. README.md says that a strike starts tones that ring, and nothing starts at 1.5 s.
- **What it did:** with 10 of 10 draws, there are **two accepted strikes, and the false one is the best.** It begins at
  1.5 s, with strengths of 739, 151 and 4. The real one ends as `struck_again`, and each partial is heard in 2.
- Bug 4's take also has an accepted strike from 1.2 to 1.49 s, which is only hiss. Its `explained` is 0.
- A beep counts twice. The plain D is struck at 0.5 and 3 in 6 s, with a hand of 40/s at 1.5. A steady tone
  (587.32, 2000) starts at 2 s, and dies at 500/s from 2.6 s. That gives four accepted strikes, though NOTES.md says
  that hum that starts isn't a strike. The verdict's cents stayed right in all of these.

### Bug 6. A take of tilted cuts takes over a minute

- **Input:** the plain D is struck 20 times, 1.5 s apart, in 30.5 s. It's cut at ±7,000, and then high-passed at 20 Hz by
  one pole, before the hiss. README.md says that a recorder's input usually has such a filter.
- **Right answer:** any, within seconds. README.md gives about 2 s for such a take, and without the cut it took 1 s here.
- **What it did:** **it took 75 to 79 s,** and 137 s at 96 kHz and 24 bits, against 2 s uncut. Each strike is accepted,
  with 200 rows or more at 44.1 kHz. Gap 6 above has the false rows, but neither it nor README.md has the wait.

### More known gaps that could hurt a tuner, for the owner to decide

9. **A strike of another note counts in the verdict.** The plain D is struck at 0.5 and 4 in 6 s, and (593, 9000, 2.5, 0)
   at 2 s, as when the mallet hits the D above. That's accepted, and the octave's highest cents go from +0.5 to +16.7.
10. **Hum on top of a flat cut hides it.** The plain D without its twelfth is cut at ±7,000, and a steady tone (60, 100)
    is added afterward. It's accepted, with 261 rows and a twelfth of strength 2,300 that was never played. Under hum of
    60 it's refused. README.md says just that a noisier cut is accepted more often.
11. **A bump as the recording starts spoils `analyze`.** The plain D, at a fifth of its strength, comes after noise of RMS
    5,000 that starts at 0 s and dies at 200/s. That's over the tenth of the strike's energy that NOTES.md allows. The
    onset is 0, and all three partials beat. `explained` is 0.79, and a take of the same samples is right.
