# Gamelan pair tuning adviser

In a Balinese gamelan, paired instruments are tuned slightly apart, so that their matching keys beat
together. This program reads the pitches that you measured, and prints a bench sheet that says which
keys to raise or lower. It puts as many pairs in tune as your limits allow, with as little filing as
possible, and tells you to leave the rest alone.

A *pair* is two matching keys. Its *low* key is on the lower instrument (the pengumbang), and its
*high* key is on the partner (the pengisep). A pair is *even* if it beats at the rate that you want,
with the low key below. A pair is *in tune* if it's even. If you ask to match tones across instruments,
it also has to be as near as you say to every other in-tune pair of its tone.

## An example
You need Linux with glibc, Stet and a C compiler. Write a CSV file with a row for each pair, and its
two pitches in hertz. This is all of samples/small.csv:

    instrument,key,low_hz,high_hz
    jublag,1 ding,278,285
    jublag,2 dong,297.4,305
    jublag,3 deng,330,350
    jublag,4 dung,413.3,419.8

These commands build the program and ask for 7 beats a second. No key may move by more than 20 cents,
and no interval of the scale may change by more than 10. A cent is a hundredth of a semitone.

    stet build
    tmp/main samples/small.csv --beat 7 --max-move 20 --leeway 10

The program prints this sheet:

    BENCH SHEET
    Beat wanted: 7.00 Hz
    A key may move 20.00 cents, and an interval may change 10.00.

    TO FILE (raise at the ends, lower under the middle)
    Instrument  Key     Partner  Do     From Hz   To Hz  Cents  Grams       Beat Hz
    jublag      2 dong  high     LOWER   305.00  304.40  -3.40  0.645  7.60 -> 7.00
    jublag      4 dung  low      LOWER   413.30  412.80  -2.09  0.293  6.50 -> 7.00

    CAN'T BE FIXED WITHIN YOUR LIMITS: LEAVE ALONE
    Instrument  Key     Low Hz  High Hz  Beat Hz
    jublag      3 deng  330.00   350.00    20.00  its keys may not move far enough

    ALREADY EVEN: LEAVE ALONE
    Instrument  Key     Low Hz  High Hz  Beat Hz
    jublag      1 ding  278.00   285.00     7.00

    Pairs that will beat evenly: 3 of 4
    Bronze to file off: about 0.938 g
    Largest change to an interval: 3.40 cents

So you lower two keys, and leave the other six as they are.

**Tune to the hertz, and not to the grams,** which are a rough estimate for comparing plans. A key is
taken to weigh 1 kg at 300 Hz, and half as much for each octave up. Raising it by 1% takes 1/2% of
its weight off the ends, and lowering it by 1% takes 1/3% from under the middle.

The program exits with 0 if every pair that isn't skipped will be in tune, with 1 if some can't be
fixed, as here, and with 2 on an error. If you move it, keep the folder `main.foreign` beside it.
There's a larger set to try in samples/gong-kebyar.csv. Both samples are made up.

## Options
You have to give the first three.

| Option | Meaning |
|-|-|
| `--beat HZ` | How many times a second every pair should beat |
| `--max-move CENTS` | How far any key may safely move, up or down |
| `--leeway CENTS` | How much the interval between any two low keys, or any two high keys, may change |
| `--tolerance HZ` | How far a beat may be from `--beat` and still count as even. It's 0 if left out |
| `--unison HZ` | How far apart the low keys of one tone may be, and its high keys. If it's left out, tones aren't matched |
| `--skip INSTRUMENT` | An instrument that isn't on your bench, to leave alone. It may be given several times |

Pitches are from 20 to 20,000 Hz. The beat is above 0 and at most 20,000 Hz, the unison is from 0 to
20,000 Hz, and both limits in cents are from 0 to 1,200. The tolerance has to be less than the beat, or
partners could meet or cross. A number with more than two decimals is refused, and never rounded.

### Matching tones
With `--unison`, the file needs a `tone` column, as samples/gong-kebyar.csv has. Give the same tone to
the rows that should sound alike, and leave it blank for a row that stands alone. An instrument can't
have a tone twice, so name the octave too, as in `dong 2`.

The plan chooses which pairs of each tone end up in tune. The rest are left alone under CAN'T BE FIXED,
even if they beat evenly. A further table, SHARED TONES AFTER FILING, says how many of each tone's
pairs will be in tune, and at what pitches. The gap between two keys of one tone counts as an interval,
so it can only close by `--leeway`.

### Skipping an instrument
Give `--skip` the whole name of an instrument that you can't file. A name that isn't in the file is
refused. The sheet names the instrument in its heading. Its pairs are in no table or count, and no pair
has to match them, but its rows are still checked for mistakes.

**A skipped instrument is still part of the scale,** since it will be played with the others again.
Its keys stay where they are, so no other key can move by more than `--leeway`. That can leave a pair
unfixed which a file without those rows would fix.

## What it can't protect you from
- **A second run on filed pitches grants the whole move and leeway again.** It knows nothing of your
  first readings, so following both sheets can take you past both limits.
- A word such as "ditto", or a name with a look-alike letter, is a different name, and escapes
  `--skip`. A ditto *mark* is refused, so write each name out.
- Two stray quote marks can hide a row that lacks a good pitch, or that has too few cells. Check the
  sheet's count of pairs against your own.

## What can be slow
A gamelan of 100 pairs takes well under a second, and 1,000 pairs about a second. The search is
exact, so a leeway under a tenth of a cent, with a tolerance and moves of an octave, can take longer.

With `--unison`, 65 pairs with up to six on a tone usually take a twentieth of a second. But **with
`--unison` and a tolerance, an awkward set of 65 pairs can take most of a minute.** Many pairs on one
tone are slow: 100 took up to 4 seconds, 200 up to 12, and twenty tones of 50 up to 40. So are very
many tones: with six pairs on each, 1,000 pairs took 4 seconds, and 3,000 up to 30.

## What is proved
These promises are proved for any readings and limits. The proofs begin at the rows and options as
they were read, and end at the cells of the sheet's tables. Their exact words are in src/rules.stet,
src/sheet_rules.stet and src/main.stet, and NOTES.md has the program's other rules.

**The plan keeps your limits.** No key moves further than `--max-move`, and no interval changes by
more than `--leeway`. Each pair either ends up in tune or isn't touched. No key of an instrument that
you skip is filed.

**No plan is better.** Among the plans that keep your limits and tune in steps of 0.01 Hz, none puts
more pairs in tune, or as many with less filing by the estimate above, which is worked out in whole
nanograms for each step. Nothing is filed unless more pairs end up in tune than were before. The search
can't go on forever, though it can be slow.

**The sheet follows the plan.** TO FILE has one line for each key that moves, with the right name,
direction, pitches, cents and beats. Every other pair that isn't skipped is listed once, as already
even if it's in tune, or else as one that can't be fixed. MEASURE AGAIN lists just the pairs whose low
key measures above the high one. A skipped pair is in none of those tables. The exit code agrees with
the sheet. There's no sheet if a key is listed twice with the very same spelling, if a name is a ditto
mark, or if `--skip` names an instrument that isn't in the file.

**The sheet's reasons are true.** A pair that can't be fixed gets one of the first three. A pair that
was even, and is filed all the same, gets one of the last two.

| The sheet says | It means |
|-|-|
| its keys may not move far enough | No safe moves would make the pair even. |
| it can't be matched to its tone | Safe moves would make it even, but none would put it in tune along with its tone's in-tune pairs. |
| fixing it as well would bend the scale too far | Safe moves would put it in tune, but only by breaking the leeway or giving up another pair. |
| keeps the scale | Leaving just this pair unfiled would break the leeway. |
| matches its tone | Leaving just this pair unfiled would keep the leeway, but it would be too far from an in-tune pair of its tone. |

**The cents are checked on every run.** Each pitch is turned into cents by glibc's `log2`, rounded to a
millionth of a cent, and turned back by `exp2`. It's proved that no sheet is printed unless every
pitch came back, to 3 parts in 10^10. `exp2` itself is trusted. The C code runs in a sandbox, and does
nothing else.

The promises go by those rounded figures. So your limits are kept to about two millionths of a cent,
and a plan that comes that close to a limit can be missed. So that keys may always move by exactly the
same ratio, `--leeway 0` counts as two millionths of a cent, and is kept to about four.

## What is only tested
**Reading what you typed** is only tested. That covers the options' text, finding the columns, ignoring
empty rows and unused columns, and turning the file into rows with none lost or changed. It also covers
the wording of every refusal, and refusing a tone that's twice on one instrument or a run that skips
every instrument.

**Which spellings count as one name,** or as a ditto mark, is only tested. Every promise about a
skipped instrument, a shared tone or a key's name relies on it.

**Printing the sheet** is only tested. That covers its layout, how odd characters in a name show, its
heading, its totals, the grams and all of SHARED TONES AFTER FILING.

It's also only tested that a good file gets a sheet and not an error or a crash, how long that takes,
and that `--leeway 0` finds the plans that keep the scale exactly.

The tests compare the search with trying every plan on small gamelans, and the cents with another
logarithm. They also follow printed sheets to the letter, and check the gamelan that results and the
reasons that were given. `stet prove` checks the proofs, and `stet test --scripts` runs the tests.
