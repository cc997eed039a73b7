# Gamelan pair tuning adviser

Tells a tuner which keys to raise or lower so that paired instruments beat evenly, with as little
filing as possible. It fixes as many pairs as your limits allow, and says which to leave alone.

## Running it
It needs Linux with glibc, and a C compiler to build. Keep the folder `main.foreign` beside the
program.

    stet build
    tmp/main samples/gong-kebyar.csv --beat 7 --max-move 20 --leeway 10

| Option | Meaning |
|-|-|
| `--beat HZ` | How many times a second every pair should beat |
| `--max-move CENTS` | How far any key may safely move, up or down |
| `--leeway CENTS` | How much the interval between any two low keys, or any two high keys, may change |
| `--tolerance HZ` | How far a beat may be from `--beat` and still count as even. It's 0 if left out |
| `--unison HZ` | How far apart the low keys of one tone may be, and its high keys. If it's left out, tones aren't matched |
| `--skip INSTRUMENT` | An instrument that isn't on your bench, to leave alone. It may be given several times |

The file has a row for each pair of matching keys. `low_hz` is the pitch of the key on the lower
instrument (pengumbang), and `high_hz` is its partner's (pengisep). The sample is made up.

    instrument,key,low_hz,high_hz
    jegogan,1 ding,138.5,146.2
    jegogan,2 dong,148.5,150.9

Part of the sheet for the sample:

    TO FILE (raise at the ends, lower under the middle)
    Instrument  Key      Partner  Do     From Hz    To Hz  Cents  Grams        Beat Hz
    jegogan     1 ding   high     LOWER   146.20   145.50  -8.30  3.275   7.70 -> 7.00
    jegogan     5 dang   low      LOWER   218.20   217.50  -5.56  1.470   6.30 -> 7.00

    CAN'T BE FIXED WITHIN YOUR LIMITS: LEAVE ALONE
    Instrument  Key     Low Hz  High Hz  Beat Hz
    jegogan     2 dong  148.50   150.90     2.40  its keys may not move far enough
    jublag      3 deng  330.00   341.60    11.60  fixing it as well would bend the scale too far

It exits with 0 if every pair that isn't skipped will be in tune, 1 if some can't be fixed, and 2 on
an error.

**Tune to the hertz, and not to the grams,** which are a rough estimate for comparing plans. A key is
taken to weigh 1 kg at 300 Hz, and half as much for each octave up. Raising it by 1% takes 1/2% of
its weight off the ends, and lowering it by 1% takes 1/3% from under the middle.

### Matching tones
With `--unison`, the file needs a `tone` column, as the sample has. Give the same tone to the rows
that should sound alike, and leave it blank for a row that stands alone. An instrument can't have a
tone twice, so name the octave too.

    instrument,key,low_hz,high_hz,tone
    jublag,2 dong,297.4,305.0,dong 2
    pemade,1 dong,298.0,304.7,dong 2

The plan chooses which pairs end *in tune*: they beat evenly, and are within `--unison` of every other
in-tune pair of their tone. The rest are left alone under CAN'T BE FIXED, even if they beat evenly.
Without `--unison`, in tune just means even. With `--unison 0.5`, the sample's sheet also has:

    SHARED TONES AFTER FILING
    Tone    In tune              Low Hz             High Hz
    dong 2   2 of 2    297.40 to 297.70    304.40 to 304.70
    deng 2   1 of 2    329.03 to 329.03    336.03 to 336.03

The gap between two keys of one tone counts as an interval, so it can only close by `--leeway`.

### Skipping an instrument
Give `--skip` the whole name of an instrument that you can't file. A name that isn't in the file is
refused. With `--skip kantilan --skip pemade`, the sample's heading ends with:

    Skipped, so leave alone: pemade, kantilan

Their pairs are in no table or count, and no pair has to match them. Their rows are still checked.

**A skipped instrument is still part of the scale,** since it will be played with the others again.
Its keys stay where they are, so no other key can move by more than `--leeway`. That can leave a pair
unfixed which a file without those rows would fix.

### What it can't protect you from
- **A second run on filed pitches grants the whole move and leeway again.** It knows nothing of your
  first readings, so following both sheets can take you past both limits.
- A word such as "ditto", or a name with a look-alike letter, is a different name, and escapes
  `--skip`. A ditto *mark* is refused, so write each name out.
- Two stray quote marks can hide a row that lacks a good pitch, or that has too few cells. Check the
  sheet's count of pairs against your own.

### What can be slow
A gamelan of 100 pairs takes well under a second, and 1,000 pairs about a second. The search is
exact, so a leeway under a tenth of a cent, with a tolerance and moves of an octave, can take longer.

With `--unison`, 65 pairs with up to six on a tone usually take a twentieth of a second. But **with
`--unison` and a tolerance, an awkward set of 65 pairs can take most of a minute.** Many pairs on one
tone are slow: 100 took up to 4 seconds, 200 up to 12, and twenty tones of 50 up to 40. So are very
many tones: with six pairs on each, 1,000 pairs took 4 seconds, and 3,000 up to 30.

## How sure it is
Targets are in steps of 0.01 Hz, and cents are read from a ruler: a list of pitches and their cents
that's made for each run. The proofs begin at the rows and options as they were read, and end at the
cells of the sheet's tables. They hold for any readings and limits.

**Which spellings count as one name is only tested,** for instruments, keys and tones alike, and every
rule below about skipping, tones or a key's name relies on it.

**Proved of the plan** (src/rules.stet):
- No key moves further than `--max-move`. No interval between two low keys, or two high keys, changes
  by more than `--leeway`, even if one of them is skipped.
- No key of a skipped pair moves, and it's never in tune.
- Each pair either ends up in tune or isn't touched. One that's in tune beats at the wanted rate,
  with the low partner below, and is within `--unison` of every other in-tune pair of its tone.
- A pair that shares no tone and isn't skipped is in tune exactly when it ends up even. Without
  `--unison`, no pair shares a tone.
- No other plan that keeps those rules puts more pairs in tune, or as many with less estimated filing.
  The estimate is the formula above, in whole nanograms for each 0.01 Hz.
- The search overlooks no pitch: the ruler has every step that's within `--max-move` of a key.
- Where the final pitches leave a choice of which pairs are in tune, the earliest are chosen.
- Nothing is filed unless more pairs end up in tune than were before.
- The search can't go on forever, though it can be slow.

**Proved of the sheet** (src/sheet_rules.stet, src/main.stet):
- It's made from that plan, for the rows that were read from your file and the limits that you gave.
- No two rows have exactly the same instrument and key.
- No instrument, key or (with `--unison`) tone is a ditto mark. Which cells count as one is only tested.
- With `--unison`, two pairs share a tone exactly when their tones have one name and neither is skipped.
- The rows of the instruments that you name with `--skip` are skipped, and no others. There's no sheet
  if one of those names isn't in the file.
- A skipped pair isn't in TO FILE, or any other table of pairs. The list of names for the heading has
  each skipped instrument once, ordered and spelled as it first appears.
- TO FILE has one line for each key that moves, and no others. Each has the right name, partner,
  RAISE or LOWER, pitches, cents and beats.
- Every other pair that isn't skipped is listed once, as already even if it's in tune, or else as one
  that can't be fixed.
- "Its keys may not move far enough" is said only if no safe moves would make the pair even.
- "It can't be matched to its tone" is said only if safe moves would make it even, but none would put
  it in tune along with its tone's in-tune pairs, whatever the leeway.
- "Fixing it as well would bend the scale too far" is said only if safe moves could put the pair in
  tune, but not without breaking the leeway or giving up another pair that's in tune.
- A filed pair has a mark exactly when it was already even. "Keeps the scale" means that leaving
  just this pair unfiled would break the leeway. "Matches its tone" means that it wouldn't, but this
  pair would then be too far from an in-tune pair of its tone.
- MEASURE AGAIN lists just the pairs whose low partner measures above the high one, unless skipped.
- After a sheet, the exit code is 0 if every pair that isn't skipped will be in tune, and 1 if not.

**Checked on every run:** each figure on the ruler comes from glibc's `log2`, is rounded to a
millionth of a cent, and has to give back its own pitch through `exp2`, to 3 parts in 10^10. It's
proved that no sheet is printed unless every figure passed. `exp2` itself is trusted. The C code runs
in a sandbox, and does nothing else.

**The rounding** means that the limits are kept to about two millionths of a cent, and that a plan
which comes that close to a limit can be missed. So that keys may always move by exactly the same
ratio, `--leeway 0` counts as two millionths of a cent, and is kept to about four.

**Only tested:**
- Reading the options' text, and turning the file into rows with none lost or changed.
- Finding the columns by their titles, and that empty rows and unused columns don't change the sheet.
  Rule 14 in NOTES.md has the two exceptions.
- The messages that refuse a `--skip`, and refusing to skip every instrument.
- Refusing a tone that's twice on an instrument.
- All of the table SHARED TONES AFTER FILING.
- Laying out the cells under their titles, how odd characters in a name show, the sheet's heading with
  its line of skipped names, its totals, and the grams it prints.
- That `--leeway 0` finds the plans that keep the scale exactly.
- That a good file gets a sheet, and not an error or a panic, and how long that takes.

The tests compare the search with trying every plan on small gamelans, and the ruler with another
logarithm. They also follow printed sheets to the letter, and check the gamelan that results and the
reasons that were given.
