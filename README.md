# Gamelan pair tuning adviser

Tells a tuner which keys to raise or lower so that paired instruments beat evenly, with as little
filing as possible. It fixes as many pairs as your limits allow, and says which to leave alone.

## Running it
It needs Linux with glibc, and a C compiler to build. Keep the folder `main.foreign` beside the
program.

    stet build
    tmp/main samples/gong-kebyar.csv --beat 7 --max-move 20 --leeway 10

| Option | Meaning |
|-|-|
| `--beat HZ` | How many times a second every pair should beat |
| `--max-move CENTS` | How far any key may safely move, up or down |
| `--leeway CENTS` | How much the interval between any two low keys, or any two high keys, may change |
| `--tolerance HZ` | How far a beat may be from `--beat` and still count as even. It's 0 if left out |

The file has a row for each pair of matching keys. `low_hz` is the pitch of the key on the lower
instrument (pengumbang), and `high_hz` is its partner's (pengisep). The sample is made up.

    instrument,key,low_hz,high_hz
    jegogan,1 ding,138.5,146.2
    jegogan,2 dong,148.5,150.9

Part of the sheet for the sample:

    TO FILE (raise at the ends, lower under the middle)
    Instrument  Key      Partner  Do     From Hz    To Hz  Cents  Grams        Beat Hz
    jegogan     1 ding   high     LOWER   146.20   145.50  -8.30  3.275   7.70 -> 7.00
    jegogan     5 dang   low      LOWER   218.20   217.50  -5.56  1.470   6.30 -> 7.00

    CAN'T BE FIXED WITHIN YOUR LIMITS: LEAVE ALONE
    Instrument  Key     Low Hz  High Hz  Beat Hz
    jegogan     2 dong  148.50   150.90     2.40  its keys may not move far enough
    jublag      3 deng  330.00   341.60    11.60  fixing it as well would bend the scale too far

It exits with 0 if every pair will be even, 1 if some can't be fixed, and 2 on an error.

**Tune to the hertz, and not to the grams,** which are a rough estimate for comparing plans. A key is
taken to weigh 1 kg at 300 Hz, and half as much for each octave up. Raising it by 1% takes 1/2% of
its weight off the ends, and lowering it by 1% takes 1/3% from under the middle.

A gamelan of 100 pairs takes well under a second, and 1,000 pairs about a second. The search is
exact, so a leeway of 0 together with a tolerance and moves of an octave can take minutes or more.

## How sure it is
**Proved** of the targets that the search returns, for any readings and limits. Targets are in steps
of 0.01 Hz, and cents are read from a table of pitches that's made for each run.
- No key moves further than `--max-move`, and no interval changes by more than `--leeway`.
- Each pair either ends up beating at the wanted rate, with the low partner below, or isn't touched.
- No other choice of pitches from the table that keeps those rules makes more pairs even, or as many
  with less estimated filing.
- Nothing is filed unless more pairs end up even than were before.
- A pair is only judged out of reach if no safe moves within the table would fix it.

**Checked on every run:** each figure in the table comes from glibc's `log2`, is rounded to a
millionth of a cent, and has to give back its ratio through `exp2`. If one doesn't, there's no sheet.
The C code runs in a sandbox, and does nothing else.

**Only tested:** reading the file and the options, that the table has every pitch within reach, the
estimate's formula, printing the sheet, and that the search ends without a panic. The tests compare
the search with trying every plan on small gamelans, and follow printed sheets to the letter to check
the gamelan that results.
