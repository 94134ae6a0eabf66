# steelpan

This library tells a steelpan tuner what's in a struck note. Your C program records the note, and says how it's
meant to sound. The library finds the separate tones in it, even two that are very close. It tells you how far each
is out of tune, which of them beat, and which are likely to come from a neighboring note. It can also find why two
notes sound rough together, and judge a note from several strikes. Recording and display stay with your program.

These pages use a few words in a set way:

- A **tone** is one sine wave that fades. It has a frequency, a **strength**, which is its amplitude at the start,
  and a **decay**. With a decay of 2 per second, it keeps about a third of its strength after half a second.
- A **partial** is one of the tones that a note is tuned to have. The **fundamental** is at the note's pitch, the
  **octave** is at twice that frequency, and the **twelfth** is at three times it.
- A **target** is a partial that you ask for. Its **tolerance** is how far off a tone may be and still count.
- **Cents** measure tuning. There are 100 in a semitone, and a positive number is sharp.
- Two close tones **beat**, which means that their sum swells and dips. A partial that's two such tones is **split**.
  One that starts sharp or flat, and then settles, **glides**.
- A **strike** is one blow of the mallet and its ringing, and begins at its **onset**. A **take** is a recording of
  one note with any number of strikes, which the tuner's **hand** may stop. A **verdict** sums up what a take's
  strikes say about one target.
- A strike is **clipped** if it was too loud for the microphone or the recorder, which **cut** its peaks off.
  **Full scale** is the largest value that a sample can have.
- **Hiss** is a recorder's steady noise, and its level is given as an average (RMS).

The answer is a **table**, with a row for each target and then one for each other tone. A row is of one of five kinds:

| Kind | What it means |
|-|-|
| `partial` | This is the target's tone. |
| `missing` | The target has no tone. |
| `extra` | This tone belongs to no target. |
| `envelope` | This isn't heard by itself. It shapes the loudness of a tone beside it, such as one that swells. |
| `hum` | This tone isn't the note's. It may be the electric mains, or another pan that was already ringing. |

The table's tones can be played back, which is called **resynthesis**. The **leftover** is the rest of the recording,
and `explained` is the share of the strike's energy that the table accounts for.

## Analyze a strike

This is a whole program, which is also in hosts/c/example.c:

```c
// Analyzes one strike of a D, and prints how its partials are tuned.
#include <math.h>
#include <stdio.h>
#include "steelpan.h"

enum { RATE = 48000, SIZE = 2 * RATE, ONSET = RATE / 2, TARGETS = 3, ROWS = 32 };

static double tone(double hz, double strength, double decay, double time) {
  return strength * exp(-decay * time) * sin(6.283185307179586 * hz * time);
}

int main(void) {
  // This stands in for a microphone. The octave is sharp and split in two, and there's no twelfth.
  static int32_t samples[SIZE], leftover[SIZE];
  for (int at = ONSET; at < SIZE; at++) {
    double time = (double)(at - ONSET) / RATE;
    samples[at] = lround(tone(293.7, 9000, 2.5, time) + tone(590, 5000, 3.5, time) + tone(593, 2000, 3, time));
  }

  steelpan_Recording recording = {.samples = {samples, SIZE}, .sample_rate = RATE, .bits = 16};
  steelpan_Target targets[TARGETS] = {
      {.ratio = 1, .tolerance_cents = 50},
      {.ratio = 2, .tolerance_cents = 50},
      {.ratio = 3, .tolerance_cents = 50},
  };
  steelpan_Note note = {.pitch_hz = 293.66, .targets = {targets, TARGETS}};
  steelpan_Row table[ROWS] = {0};  // A new table has to be zeroed.

  steelpan_SummaryOrRefusal result = steelpan_analyze(
      &recording, &note, (steelpan_MutableRowSlice){table, ROWS}, (steelpan_MutableI32Slice){leftover, SIZE});
  if (result.kind == steelpan_SummaryOrRefusal_failed) {
    puts(result.failed.kind == steelpan_Refusal_clipped ? "Clipped: strike more softly" : "Refused");
    return 1;
  }

  for (int i = 0; i < TARGETS; i++) {  // The first rows are the targets'.
    steelpan_Row row = table[i];
    printf("%g x the pitch: ", targets[i].ratio);
    if (row.kind == steelpan_Kind_missing) printf("missing");
    else printf("%.1f Hz, %+.1f cents", row.tone.value.frequency_hz, row.cents.value);
    if (row.beat.is_some) printf(", beats %.1f times a second", row.beat.value.rate_hz);
    printf("\n");
  }
}
```

Build the library and run the program from the project's top:

```sh
stet build --lib c steelpan.stet -o dist/c
cc -O2 -iquote dist/c hosts/c/example.c dist/c/steelpan_rt.c dist/c/libsteelpan.a -pthread -lm -o dist/example
dist/example
```

The program prints this:

```text
1 x the pitch: 293.7 Hz, +0.2 cents
2 x the pitch: 590.0 Hz, +7.9 cents, beats 3.0 times a second
3 x the pitch: missing
```

For a real pan, record half a second before the strike, and let the note ring for a second or more. **If the
recording has more strikes, or a hand stops the note, call `steelpan_analyze_take`,** as [Takes](#takes) describes.

## What's proved, and what's only tested

The library is written in Stet, whose compiler proves these things of every call that returns:

- No tone is counted for two targets.
- A target's tone is within its tolerance, and its cents are worked out from that tone. A target is missing only if
  each listed tone within its tolerance went to another target, or is `hum` or an `envelope` row.
- A strike is refused if a sample is at full scale, or if its highest or lowest peak is exactly flat, has steep edges
  and doesn't linger near that level.
- A call that's refused leaves your buffers as they were.
- The resynthesis plus the leftover is your recording, sample for sample.
- A take's strikes never overlap. Its verdict on a target counts each accepted strike that has that partial once,
  and no refused one.
- Comparing two tables lists each pair that's judged to beat once, roughest first, as far as you have room.

Those rules are about the tones and strikes that the library found. **That it finds the ones that were played is
only tested,** and [Known faults](#known-faults) has cases where it doesn't. So these are tested, and not proved:

- The frequencies, strengths and decays are right, even for a close pair or a glide.
- Hum, echoes and tones that start or stop aren't taken for the note's own.
- A take's strikes and hands are found where they happened.
- A cut under hiss is refused, and a clean strike isn't.
- The beats, the neighbors and `explained` are right.

The tests use simulated strikes. **No recording of a real pan has been tried.** It isn't proved that a call returns
either, since indexes and overflow are checked as it runs. [The proofs in detail](#the-proofs-in-detail) has the
exact rules, and [The tests](#the-tests) says how to run it all.

## Known faults

The library doesn't refuse any of these recordings. The later sections give each feature's other limits.

- **A quiet strike with next to no hiss can get a false pair of tones, and wrong cents.** Of 1,000 such strikes at 8
  bits, 6 had a partial over 4 cents off, and 17 more had a false beat. None did with hiss of 0.3 or more.
- **A take of 20 tilted cuts takes over a minute,** where a clean one takes a second or two. A cut is tilted if the
  recorder filtered it afterward, as [Clipping](#clipping) explains.
- **The second tone of a split partial can be an `envelope` row, although it's real.** A target can't
  [follow](#follow-a-tone) it then, and a target with a tight tolerance around it is `missing`.
- **A strike of another note counts in a take's verdict,** as when the mallet slips. If it has a tone within a
  target's tolerance, that tone's cents are counted with the note's.
- **Hum on top of a flat cut can hide the cut.** The strike is then accepted, with false partials and many extras.
- **A loud bump as the recording starts can spoil `analyze`.** The bump is taken for the onset, and the partials seem
  to beat.
- **A hand in a strike's first 0.12 s gives `analyze` strengths that are far too high,** and a low `explained`, which
  can even be negative.

## The calls

Each call's name begins with `steelpan_`, which this page mostly leaves out.

| Function | What it does |
|-|-|
| `steelpan_analyze` | Fills your table and your leftover buffer from one strike, or says why it refuses |
| `steelpan_resynthesize` | Fills your buffer with the sound of a table, or of some of its rows |
| `steelpan_analyze_take` | Fills a table for each strike of a take, and gives a verdict on each target |
| `steelpan_resynthesize_take` | Fills your buffer with the sound of a take's strikes, or of some of them |
| `steelpan_compare` | Lists the tones of two tables that beat against each other, roughest first |

dist/c/steelpan.h describes each field and each refusal. The library keeps no state, and returns
nothing that has to be freed. A damaged row, strike or verdict, overlapping buffers, a negative onset,
strikes out of order or a sample rate below 1 for resynthesis, or a lack of memory aborts the process,
unless the call is inside `steelpan_TRY`.

Three seconds at 48 kHz take about 0.1 s to analyze. Thirty seconds at 192 kHz take about 5 s and 800 MB. A glide
takes two or three times as long, and an echo up to ten times. A buzz from the mains, with 40 harmonics that drift,
takes about 3 s for a 10-second strike at 44.1 kHz, or 40 s if it can't be found before it.

hosts/c/demo.c is a longer caller, which `sh hosts/c/run.sh demo` runs. It strikes the same D on two simulated
pans, and compares them:

    First pan (100.00% explained)
      partial   293.70 Hz  strength  9000  decay  2.1/s   +0.2 cents
      partial   587.40 Hz  strength  5000  decay  3.0/s   +0.2 cents
      partial   881.20 Hz  strength  1500  decay  5.0/s   +0.4 cents
      envelope  587.40 Hz  strength  5001  decay 18.0/s
    Second pan (100.00% explained)
      partial   293.55 Hz  strength  8000  decay  2.4/s   -0.6 cents
      partial   593.10 Hz  strength  6000  decay  3.2/s  +17.0 cents  beats 1.3/s
      missing
      extra     594.40 Hz  strength  3500  decay  3.8/s  beats 1.3/s
      extra     440.30 Hz  strength   350  decay  1.2/s  likely A4
    Together
      587.40 Hz against 593.10 Hz beats 5.7/s, with roughness 0.07
      587.40 Hz against 594.40 Hz beats 7.0/s, with roughness 0.05

Then it strikes the second pan four times in one take:

    A take of the second pan
      0.50 to 1.65 s, damped: 100.00% explained
      2.20 to 2.95 s, damped: clipped
      3.50 to 4.99 s, struck again: 100.00% explained
      5.00 to 7.00 s, the take ended: 100.00% explained
    Verdict of 3 accepted strikes
      1 x the pitch:  -0.6 cents (-0.6 to -0.6), heard in 3, beats in 0
      2 x the pitch: +17.0 cents (+17.0 to +17.0), heard in 3, beats in 3
      3 x the pitch: missing
    The best is the one at 5.00 s
      partial   293.55 Hz  strength  7941  decay  2.4/s   -0.6 cents
      partial   593.10 Hz  strength  5982  decay  3.2/s  +17.0 cents  beats 1.3/s
      missing
      extra     594.40 Hz  strength  3494  decay  3.8/s  beats 1.3/s
      extra     440.30 Hz  strength   317  decay  1.2/s  likely A4

## One strike

A tone that swells is its row plus the `envelope` rows beside it. They mostly cancel, so its own
`amplitude` can be several times what's heard. Leave room for those rows, and pass them to `compare`.

Zeros that cut the ringing short at a recording's end, as a noise gate's or a half-filled buffer's
do, aren't part of the strike. You get the answer that you would without them, and a leftover for the
whole recording.

A tone has to ring for about 18 cycles before it has faded by 60 dB. A briefer one is a thump, and its
target is `missing` however loud it was. At 55 Hz, that's a tone that dies within about 0.37 s.

`analyze` expects one strike that rings freely. These give it a wrong table with no refusal, and usually with
little change in `explained`:

- A second strike, a hand on the note, a gate that fades the sound out, or a pitch that wanders and
  doesn't settle. Each shows up as extra tones around a partial, which may seem to beat, and can skew
  the partial itself.
- Hum that can't be found before the strike, or a tone that's switched on or off as the note rings.
- An echo that comes over 0.1 s late (see below).
- A noisy knock, which can hide a faint partial near it.

A neighbor is recognized by its frequency alone, so one that's exactly on a partial isn't flagged.

## Follow a tone

A target takes the strongest tone within its tolerance. If a partial is split in two, that can change from
strike to strike, and a neighbor's ringing can outweigh the partial too. To say which tone you mean, give
the target a frequency to follow, such as a `frequency_hz` from an earlier table:

```c
// This D's octave has a loud tone at 587.5 Hz, and a fainter one at 591 Hz.
steelpan_Target targets[] = {
    {.ratio = 1, .tolerance_cents = 50},
    {.ratio = 2, .tolerance_cents = 50, .follow_hz = {.is_some = true, .value = 591}},
};
steelpan_Note note = {.pitch_hz = 293.66, .targets = {targets, 2}};
```

The octave is now 591 Hz, at +10.8 cents, and 587.5 Hz is an `extra`. That goes for `analyze`, and for each
strike of a take, and so for its verdict.

> The partial is the tone that's nearest to `follow_hz` in cents, of those within the target's tolerance,
> however faint it is. In a tie it's the lower.

- The tolerance and the cents are still measured from the target. A frequency that's outside that
  tolerance, or that isn't a positive number, is refused as `bad_target`.
- A glide counts where it settles. Hum and `envelope` rows are never taken.
- A faint false tone, such as one that a missed hand leaves, is taken if it's the nearest.
- If a strike lacks the tone that you meant, the target takes the nearest one that it has. It's only
  `missing` if none is left within its tolerance.
- No tone goes to two targets. Those that follow choose first, and a tone that two of them want goes to the
  one whose frequency is nearer, or in a tie to the first. The other chooses from what's left.

A target follows nothing if `follow_hz` is zeroed, as it is by any initializer that leaves it out. So zero a
target first if you set its fields one by one. With `-Wextra`, an initializer such as `{2, 50}` gets a
warning unless it names its fields.

## Takes

A take is a recording of one note, with any number of strikes. `examine_take` in hosts/c/demo.c is a
whole caller. You pass `steelpan_analyze_take` four buffers, the first three of them zeroed if they're new:

| Buffer | What it gets |
|-|-|
| `strikes` | The first strikes, each with its onset, end, ending and `explained`, or why it's refused |
| `table` | Their rows. Each strike has an equal share, and its rows begin at its `first_row` |
| `verdicts` | For each target, how many accepted strikes have it and beat, and its median, lowest and highest cents |
| `leftover` | All that the filled rows don't account for |

The result counts the strikes that were filled, omitted and accepted, and names the best. That may be an
omitted one, so compare it with `strikes` before you look it up. A strike ends 10 ms before the next
one's onset, or 50 ms before a hand is noticed, so that neither gets into its fit. Thirty seconds with
20 strikes take about 2 s at 44.1 kHz, and 10 s at 192 kHz. A lone strike takes twice what `analyze` does,
and a glide that's struck while it rings takes about five times what a steady note does.

A take of one strike gets the table that `analyze` gives. But it may call a tone hum where `analyze` can't tell, such
as mains that come on during the strike, and it allows for a tone that's switched on or off.

Free ringing follows from its own past, however it beats or swells. Where the sound suddenly doesn't,
it may be another tone starting or stopping (see below), or one of two rules may apply. If neither does,
it's a knock.

> It's a strike if it starts tones that ring, at a fifth or more of the level of the 0.1 s before it.

> It's a hand if the note's tones start to fade faster by 5 or more per second, and none gets louder.

Within a quarter of a second of the last strike, a new one needs three fifths, and within 50 ms nothing
counts. This is how many of 100 drawn takes get a wrong strike, onset or end:

| Take | Hardest | | | Easiest |
|-|-:|-:|-:|-:|
| A soft strike, beside what's ringing | 15%: 100 | 25%: 23 | 35%: 0 | 50%: 0 |
| A strike after another | 40 ms: 100 | 60 ms: 6 | 100 ms: 0 | 200 ms: 0 |
| A strike after a hand | 20 ms: 100 | 40 ms: 1 | 60 ms: 0 | 100 ms: 0 |
| A strike after a knock | 20 ms: 97 | 40 ms: 9 | 60 ms: 0 | 100 ms: 0 |
| A light hand | 4/s: 97 | 6/s: 12 | 10/s: 0 | 20/s: 0 |
| A hand after its strike | 40 ms: 17 | 60 ms: 10 | 100 ms: 0 | 200 ms: 0 |
| A hand on a faint note, beside the hiss | 1×: 100 | 2×: 75 | 4×: 0 | 8×: 0 |
| A free note that beats and glides | 80 cents: 0 | 40 cents: 0 | 20 cents: 0 | 0 cents: 0 |

Each note has three partials over a pitch from 65 to 1,100 Hz, at 8 kHz. Levels are RMS, and a hand adds
40/s to the decay unless it's light. slow/take_limit.sh measures these again. **A strike or a hand that's
missed spoils that table, as it would for `analyze`.** The median resists one such table, but the lowest
and highest cents don't. These can also go wrong:

- A hand of 7 to 20/s on a note that beats deeply is missed or misplaced in about 1 of 20. A hand can
  also be missed, or taken for a strike, under rumble or hum that's about as loud as the note by then.
- A strike whose partials all swell from nothing is often missed or late, if the note is still ringing.
- A knock that has a clear pitch is a strike, if it's within a target's tolerance or decays by at most
  20 per second. A loud knock within 60 ms of a low strike can hide it, or split it in two.
- A tone that's fading as the take begins counts as a strike, unless it's under a fifth as loud as the
  next. So can hum, if a knock comes in a take that's only a few tenths of a second long. A leap in
  the last 40 ms counts as a strike that's too short.

### Striking a note that still rings

A tone that any strike of the take started or made louder is the note's own for as long as it rings,
however soft a later strike leaves it. That goes even if that strike was refused, or you had no room for
it. Any other tone is `hum`, and has `predates_strike` set. One rule tells them apart:

> A tone is hum if it has sounded since before the first strike and no strike has made it louder, if it
> starts all at once between strikes, or if it keeps one level. Any other is the note's own.

So another pan is taken for the note, for as long as it rings, if it starts within about 0.1 s of a strike
or fades in gradually. So is one that's ringing as the take begins, if the first strike comes within
0.2 s. The mains can spoil the strike that they come on with, and a loud knock can let any faint tone into
its strike. The other way, a partial can be hum if it's too faint to be seen to fade, or if it swells and
happens to keep one level. This is how many of 100 drawn takes go wrong:

| Take | Hardest | | | Easiest |
|-|-:|-:|-:|-:|
| A fading tone that's heard before the first strike | 100 ms: 96 | 150 ms: 98 | 200 ms: 3 | 300 ms: 3 |
| A fading tone that starts before a later strike | 20 ms: 100 | 50 ms: 42 | 100 ms: 7 | 200 ms: 16 |
| A fading tone that starts after a strike | 20 ms: 100 | 50 ms: 100 | 100 ms: 2 | 200 ms: 6 |
| A steady tone that starts before a later strike | 20 ms: 2 | 50 ms: 35 | 100 ms: 4 | 200 ms: 2 |
| A steady tone that starts after a strike | 20 ms: 98 | 50 ms: 24 | 100 ms: 2 | 200 ms: 2 |
| A faint partial that fades slowly, beside the hiss | 1×: 25 | 2×: 3 | 4×: 1 | 8×: 1 |
| A glide of 20 cents, between strikes | 200 ms: 43 | 300 ms: 7 | 500 ms: 0 | 1000 ms: 0 |

Each take has five strikes, 0.3 to 0.5 s apart unless the row gives that. The other tone has a strength
of 100 to 300, and is where the note's octave would be. A take is wrong if any strike is misplaced, beats,
or has a partial that's missing, false or over 2 cents off. For the faint partial, it's wrong if a strike
is misplaced or has hum. slow/take_limit.sh measures these again.

If the note glides, what's left of each earlier strike is an `envelope` row beside the partial, so leave
room: twenty quick strikes can take 40 rows each. These can still give false beats or wrong cents:

- A glide that fades slowly and is struck every 0.3 to 0.5 s. That spoiled about a third of the takes of
  five strikes that were tried, and more of the longer ones.
- A glide whose ringing is partly stopped by the mallet, or that follows a strike that's too short. Each
  spoiled about three takes in ten.
- A partial that swells slowly, in a strike of under half a second.
- Hum or another pan within a few Hz of a partial, above all as it starts.

## Glides

A hard strike starts sharp, or flat, and settles. Such a partial is one row. Its `frequency_hz` and
`cents` are those that it settles at, and its tone's `glide` says how far off it starts and how fast
that fades. One rule tells a glide from a brief second tone:

> Close tones are one gliding tone if that fits them as well as two steady tones do.

That needs a glide that stands above the noise. A faint, slight one is given as a steady tone at its
average pitch, or as a pair. The other way, none of 6,000 drawn notes with a brief second tone was
taken for a glide, and 2 of 2,000 with three close tones under loud hiss were. Of 100 simulated notes,
this is how many have a partial that's over 2 cents off, and how many have too many tones or too few:

| Glide | Hiss of 1 to 10 | Hiss of 30 to 300 | Hiss of 1 to 10, and a twin that glides too |
|-|-:|-:|-:|
| 0 cents | 0 and 0 | 0 and 0 | 0 and 0 |
| 10 cents | 0 and 0 | 13 and 5 | 0 and 1 |
| 20 cents | 0 and 0 | 6 and 3 | 1 and 1 |
| 40 cents | 0 and 0 | 7 and 5 | 0 and 1 |

Each note has three partials, of strength 300 to 9,000, over a pitch from 65 to 1,100 Hz. It lasts 1
to 3 s at 8 kHz, and each tone's glide fades as its energy does. The twin is the octave's.
test/glide_limit.sh measures these again.

### A split partial that glides

Such a partial is two tones, each at the pitch that it settles at, and they beat. As a take it's one strike
until a hand stops it: a partial that dies away into a beat isn't a hand while another rings on. This is how
many of 100 drawn notes go wrong, by the size of their glide:

| Fault | Hardest | | | Easiest |
|-|-:|-:|-:|-:|
| Wrong tones | 80 cents: 1 | 40 cents: 0 | 20 cents: 0 | 10 cents: 0 |
| A false hand or strike | 80 cents: 9 | 40 cents: 0 | 20 cents: 0 | 10 cents: 0 |
| A real hand that's missed or misplaced | 80 cents: 10 | 40 cents: 1 | 20 cents: 0 | 10 cents: 0 |

The twin is 2 to 10 Hz from its partial, and has half to twice its strength. The tones are wrong if one is
missing, false or over 2 cents off. For the last two rows, a tenor's loud octave is split, and beats almost to
silence. These notes are at 16 kHz, with hiss of 1 to 10. slow/sound_limits.sh measures them again. A note
with no other partial beside its split one can still get a false hand.

### What a glide isn't

A glide is taken to fade exponentially, and its speed is fitted too. One that ends abruptly, as a straight ramp does,
put a partial over 2 cents off in about half of the notes that were tried. A tone right beside a glide,
and 20 dB or more below it, may stay in the leftover.

## Hum

A tone that was already sounding, and that the strike made no louder, is `hum`, and has
`predates_strike` set. That covers mains that drift by up to 0.2% in a second, and a neighbor that was
still ringing. A take also goes by its earlier strikes (see above). One rule says what was already
sounding:

> It's a tone that's found in the last second before the strike, as any tone is: 15 dB above the noise.

With half a second at 44.1 kHz, that takes an amplitude of about an eighth of the hiss's RMS level, and
of one step. Under hiss of 20, hum at 120 Hz was given as the octave of 61 Hz in 34 of 100 strikes at a
strength of 1.7, in 9 at 2, and in none at 2.5. It also takes 0.1 s before the strike, 0.15 s for
60 Hz, and about 0.3 s for a buzz. The strike has to double the recording's power, or nothing counts as
before it. For `analyze`, any other tone is hum only if it surely doesn't fade, in a strike of a second or more.

"Louder" takes from 1 to 2 dB for a tone that fades, up to 4 dB for high hum, and 6 dB if the tone only
swells slowly. A tone that the strike starts right beside steady hum is kept, even if it's the fainter.
Within a few Hz of hum that drifts, they're harder to tell apart. There, about one in eight drawn
partials that were at most twice as strong as the hum was lost or off, and one in three at higher
pitches and faster drifts. A louder partial is nearly always kept, but about one in ten gets a false
extra. Whatever is left of a drift counts as noise.

## Tones that start and stop

A tuner's reference, a beep or another pan may come and go around a strike. One that had stopped before the
strike makes nothing hum, in either call, and isn't taken for the strike. One rule says what had stopped:

> A tone has stopped if it's down to under a quarter of its level in the last 50 ms before the strike, and
> didn't get there by fading or beating freely.

What a hand has left of it by then is still `hum`. For `analyze`, a pan that was damped before the strike has to
have had less energy than the strike, or it's taken for the strike itself.

In a take, another rule keeps such a tone from being a strike or a hand:

> It's a switch if all that changes is that one steady tone starts, or one lone tone stops.

A switch ends nothing. The strike that's ringing is fitted on the part before it, or on a later part if that
leaves under 0.3 s. Its rows still play to its end. The tone has no row, and stays in the leftover, so it
lowers `explained`. This is how many of 100 drawn notes go wrong:

| The other tone | Hardest | | | Easiest |
|-|-:|-:|-:|-:|
| Switched off before the strike | 10 ms: 65 | 30 ms: 64 | 50 ms: 1 | 100 ms: 0 |
| Another pan, damped before the strike | 30 ms: 3 | 50 ms: 7 | 70 ms: 0 | 100 ms: 0 |
| Switched off after the strike | 20 ms: 36 | 50 ms: 23 | 100 ms: 1 | 200 ms: 0 |
| Switched off as the note rings, beside a partial | 0.1 Hz: 25 | 0.3 Hz: 19 | 1 Hz: 8 | 3 Hz: 0 |
| A short beep | 30 ms: 71 | 50 ms: 56 | 100 ms: 0 | 200 ms: 0 |
| A beep beside a partial | 0.1 Hz: 0 | 0.3 Hz: 0 | 1 Hz: 0 | 3 Hz: 0 |

A note is wrong if a strike is false or misplaced, or a tone is missing, false or over 2 cents off. The first
row is for either call, the second for `analyze`, and the rest for takes. In the first two, the tone is within
10 cents of a partial, and the reference has a strength of 300 to 9,000. In the rest it has 1,000 to 5,000, and
is 3 to 30 Hz from a partial unless the row gives that. slow/sound_limits.sh measures these again. These can
also go wrong:

- A beep that isn't a plain sine can count as a strike, and so can two tones that stop together.
- A tone that's under about a twentieth of the note's level when it stops isn't noticed, and can leave extras
  beside itself.
- In a room with an echo, a beep of under 0.2 s, or a tone that stops within about 0.35 s after a strike.

## Echoes

An echo adds no frequency. It makes each tone jump to another strength, and then they ring freely again. One
rule tells it from a brief tone:

> It's an echo if one of the strike's loud tones jumps, by 2% or more of the loudest, within its first 0.1 s.

The strike is then fitted from just after the jump, so real pairs and neighbors are found as ever. Strengths
include the echo, and the leftover has the difference before it, so `explained` is a little lower. A glide's
echo is an `envelope` row. This is how many of 100 drawn notes go wrong:

| Echo | Hardest | | | Easiest |
|-|-:|-:|-:|-:|
| An early echo | 12 ms: 2 | 15 ms: 1 | 20 ms: 0 | 30 ms: 0 |
| A late echo | 150 ms: 95 | 120 ms: 0 | 110 ms: 0 | 100 ms: 0 |
| A faint echo | 2%: 24 | 3%: 12 | 5%: 1 | 10%: 0 |
| A loud echo | 80%: 23 | 60%: 18 | 45%: 0 | 30%: 0 |
| An echo of a note with a brief tone | 90/s: 10 | 60/s: 1 | 40/s: 0 | 20/s: 0 |
| An echo of a glide | 40 cents: 0 | 20 cents: 1 | 10 cents: 0 | 5 cents: 0 |
| An echo, and a hand after the strike | 100 ms: 20 | 200 ms: 2 | 300 ms: 1 | 400 ms: 1 |

The echo comes after 20 to 100 ms, at 10 to 30% of the level, unless the row gives that. Wrong is as above, for
either call, but the last row is for takes, and only asks where the strike ends. slow/sound_limits.sh measures
these again. The brief tone's decay is given per second. These can also go wrong:

- A strike that rings for under 0.13 s after its echo is fitted whole, and gets the false tones.
- An echo of a split partial that glides, or of a glide that's struck while it rings.
- More than three echoes, or a room's reverberation. No real room has been tried.

## Clipping

A strike is refused as clipped if a sample is at full scale, or if its highest or lowest peak is
exactly flat with steep edges. A microphone can also cut the peaks below full scale, with the
recorder's hiss on top. One rule looks for that, on either side:

> Take the samples within some distance of the highest (or lowest) one, up to a quarter of the way
> to the mean. The strike is clipped if four fifths of them are in the outermost fifth of that
> distance, and at least two peaks stay there for 3 samples.

**That only works while the cut is still flat.** A recorder's input usually has a high-pass filter,
which tilts any cut that was made before it. Most tilted cuts are accepted, however deep they are and
however little hiss there is. The table then has false partials, such as a twelfth that was never
played, and often dozens of extra rows. So an accepted strike may still have been clipped: leave the
microphone and the preamp some headroom.

This is how many of 1,000 simulated notes are refused:

| Over the cut by | Hiss (RMS), as a share of the cut | Left flat | High-passed at 2 Hz | At 20 Hz |
|-|-|-:|-:|-:|
| 1 dB | 1/10000 | 990 | 505 | 0 |
| 1 dB | 1/2000 | 986 | 436 | 0 |
| 3 dB | 1/10000 | 1000 | 313 | 0 |
| 3 dB | 1/700 | 998 | 191 | 0 |
| 6 dB | 1/10000 | 1000 | 125 | 0 |
| 6 dB | 1/300 | 973 | 29 | 0 |
| 20 dB | 1/10000 | 1000 | 150 | 0 |
| 20 dB | 1/200 | 1000 | 87 | 0 |

Each note is a fundamental from 65 to 1,400 Hz and its octave, at 44.1 kHz and 16 bits. It's cut on
both sides, and the filter has one pole and comes between the cut and the hiss. These are counts for
such notes, and not a promise about any one strike. test/clipping_limit.sh measures them again.

Even with no tilt, a cut that's slighter, rounder or noisier is accepted more often. So is one
that flattens fewer than two peaks for 3 samples, which is common at 1 dB if a note has many strong
partials, and still happens at 3 dB. A click that's louder than the cut hides it on that side, and
hum that's added after the cut can hide it on both.
Rounding counts as hiss, so little can be found at 8 bits if there's hiss too, or in a recording
that has only a few levels.

The other way, a sound that hardly fades can be refused if its partials add up to flat tops, as a
square wave's do.

A clean note with next to no hiss can start on its peak and rest there. So an exactly flat top isn't
a cut if the sound then stays within 8 steps of it for half as long again. That can let through a
lone peak that was cut by 10 steps or less. Of 100,000 drawn clean strikes, 3 were still refused, for
a top that was flat by chance or that an octave had made very broad.

## The proofs in detail

These hold for every call that returns, and are about the tones that were fitted.

**Trailing zeros.** If zeros cut the ringing short, the rules below apply to the recording without them.
Only zeros at its end are dropped, and then all of them. Telling a cutoff from a fade is only tested.

**Refusals**

- `analyze` refuses a call just when it has one of the faults that steelpan.h lists, and names a
  fault that it has. `too_short` is counted from the onset, and finding that is only tested.
- It refuses a recording that's *plainly clipped*: one with a sample at full scale, or an exactly flat top
  with steep edges that it doesn't linger near. Finding any other cut, such as one under hiss, is only tested.
- A sample that's named as clipped is at full scale, or in the highest or lowest twentieth of the
  recording's range. That it was really cut is only tested, so a clean strike could be refused.
- A refusal leaves the table and the leftover as they were.

**The table of `analyze`.** You get as many of the first rows as you have room for, and `omitted`
counts the rest. Your table's size changes nothing in those rows, and any past them are left alone.
In the whole table, omitted rows included:

- Each fitted tone is in exactly one row, so none is counted for two targets. After the targets'
  rows, the tones are in order of rank. That rank goes by energy is only tested.
- Each target has a tone within its tolerance, or else it's missing. It's missing only if each
  fitted tone within its tolerance went to another target, or is hum or an envelope term. That each
  tone measures at least 15 dB above the noise is checked on every call. Measuring it is only tested.
- A target that follows a frequency has the nearest tone to it, of those within its tolerance, or in a tie
  the lower. It passes over hum, envelope terms, and a tone that went to another target which follows a
  frequency at least as near to it. A real tone can be an envelope term, if it's close to a clearer one.
  That following changes no fitted tone, onset, end or refusal is only tested.
- A tone is hum or an envelope term just when the rules in NOTES.md say so, going by what the fit
  measured. One that fades by 60 dB within 30 s is hum only if it has `predates_strike` set. One that
  decays by at most 100 per second is an envelope term only if there's a clearer tone within 16 Hz.
- A tone with `predates_strike` set is hum, with no beat and no neighbor. The fit sets that on none if it's
  given less than a twelfth of a second before the strike. Which tones get it is otherwise only tested.
- A partial's cents are those of its own tone from its own target, and no other row has any.

**The leftover.** What `resynthesize` makes of the filled rows, plus the leftover, is the recording,
sample for sample, trailing zeros included. That it's the sound of the tones' formula is only tested.

**Takes.** Where the strikes and hands are, and so why each strike ended, is only tested. That includes
that a free note is one strike, that a switch is none, and that a lone strike gets what `analyze` gives,
apart from hum and switches that only a take finds. Of the strikes that were found:

- None overlaps another, and each is inside the take. What `resynthesize_take` makes of the filled ones,
  plus the leftover, is the take, sample for sample. It's silent outside them. That it's the sound of
  their rows inside them is only tested.
- A strike is refused only as clipped, at one of its own samples or the one before, or as too short,
  which it then is. It has no rows. An accepted one isn't too short or plainly clipped. Any other judgment
  of clipping is only tested.
- In an accepted strike's whole table, no tone is in two rows. The rules above for a target's tolerance,
  for a missing target, for following and for cents hold among the tones that it lists. That it lists
  every fitted tone, in order, and marks the right ones as hum or envelope terms, is only tested.
- A target's verdict counts each accepted strike that has its partial once, and no other, and likewise
  for its beats. It has cents just if it counts a strike, and its lowest and highest cents are those
  strikes' lowest and highest. The median is only tested.
- The count of accepted strikes is right. The best is the accepted one with the fewest missing targets,
  then the longest, then the earliest.
- You get the first strikes, and the first rows of each, that you have room for, and counts of the rest.
  Room changes no onset, end, ending, refusal or row, and nothing in the verdict.
- The call is refused only for a bad format, note or buffer, which it names, and then leaves every
  buffer as it was. A bad format or note is always refused.

**Comparing.** `compare` finds each pair of tones that beats, once, and no other pair. You get as many
as you have room for, roughest first. It counts the rest, and leaves spare entries alone. Each clash
names a partial or an extra in each table, and its rate is the difference of their frequencies.
Judging how loud a tone is, and whether two beat, how deeply and how roughly, is only tested.

## The tests

`stet prove --thorough` proves the rules above, and `stet test --thorough --scripts` runs the tests in about seven
minutes. The scripts in slow/ take longer, so run those by hand. test/readme.sh checks the program and the outputs
that this page shows.

Beyond what's named above, the fit's accuracy is only tested. So are finding a glide and where it settles, finding
an echo or a tone that has stopped, which tone a target prefers if it follows nothing, a row's beat and neighbor, and
`explained`. The simulated strikes have close pairs, hiss, rumble, knocks, echoes and hum.

The scripts in test/ run the library from C, and hosts/c/README.md says how to add to them. Ten of their programs
draw their strikes at random, and take a count and a first seed for a longer run, as in
`sh hosts/c/run.sh recorders 3000 0`:

- hosts/c/trials.c draws notes of up to 16 tones, and noises that have none.
- hosts/c/recorders.c draws faint partials and close pairs, from 8 to 192 kHz and 8 to 24 bits, with
  hiss of up to 3% of full scale (0.5% for pairs). A lone tone has to be right to within 6 standard
  errors of the best possible fit, and a pair's tones to within 60 of a lone tone's.
- hosts/c/hazards.c draws notes with a swell, a glide, a close pair, a thump, a sound before the strike,
  or a trimmed start.
- hosts/c/hum.c draws notes that are struck over hum, a buzz, or a note that's still ringing.
- hosts/c/sessions.c draws takes with several strikes, and with hands, knocks, hum or clipping.
- hosts/c/restrikes.c draws takes whose note is struck while it rings, some with a tone that isn't its own.
- hosts/c/splits.c draws takes whose octave is split in two, and follows one of its tones.
- hosts/c/split_glides.c draws notes with a split partial that glides, alone and as takes.
- hosts/c/references.c draws notes that are struck around a tone that starts or stops.
- hosts/c/echoes.c draws notes and takes with an echo.

Noise does now and then pass the mark of 15 dB, and is reported as a faint tone. So a long run can
fail. On their first 3,000 seeds, which make 12,000 recordings, the first two report a tone that
wasn't played in one recording each (trials at 1352, recorders at 687), and nothing else. On
1,300 seeds, hazards.c fails one close pair (212). On 1,600, hum.c takes hum for a partial twice: one
that wobbles widely (1407), and one that's under a step (1580). On 400, sessions.c takes a hand for a
strike, or misses it, under a buzz (204, 379) and on a clipped strike (175). On 200, restrikes.c fails
three swells (53, 119, 138) and four tones that start during a strike (110, 181, 185, 199). On 200,
splits.c fails none.

## The code

steelpan.stet has the calls and what's claimed of them, and NOTES.md has the rules that must always hold. Each module
in src/ begins by saying what it's for. These are the ones to start with:

| To see how | Read |
|-|-|
| A call is refused | request.stet and clipping.stet |
| A strike's tones are found | fit.stet, then tone.stet and search.stet |
| They're told from what was already sounding | past.stet, lead.stet and hum.stet |
| They become a table | rows.stet and assignment.stet |
| A take is cut into strikes | take.stet, then events.stet and passing.stet |

Many modules share ringing.stet, which says what counts as a tone, and timing.stet and measures.stet.
