# Reviews

## 2027-01-06, after `--skip` was added
One bug, in comparing names. I found none in the plans. Every run below has
`--beat 7 --max-move 20 --leeway 10`, and files are written as for `printf`.

### Bug: a tab, a line break or a pasted direction mark makes a different name
NOTES.md says that names ignore "invisible characters and the kind and number of spaces between
words". These aren't ignored: a tab, a line break or U+2028 between words, and the invisible U+202A,
U+202C and U+2068. A no-break space is. None of the cases below gets a warning. Worst first:

1. **A key of a skipped instrument is filed,** against rule 9. With `--skip "old ugal"`:

       instrument,key,low_hz,high_hz\nold ugal,1,280,286\nold\tugal,2,300,306\njublag,1,330,337\n

   Both of the first two rows should be skipped, with nothing to file, and 1 of 1 even. The sheet says
   `Skipped, so leave alone: old ugal`, and then `old�ugal  2  low  LOWER  300.00  299.00`, and 2 of 2.
   So does a cell wrapped by hand, `"old\nugal"`. Likewise, `--skip ugal` misses a row whose
   instrument is U+202A, `ugal`, U+202C.
2. **Two pairs of one tone are said to match when they don't,** against rule 3. With `--unison 0.5`:

       instrument,key,low_hz,high_hz,tone\nugal,1,280,287,dong 2\njublag,1,281,288,dong\t2\n

   The jublag's keys should be lowered to 280.50 and 287.50, as they are with a space for the tab. The
   sheet leaves them 1 Hz from the ugal's, says `beat evenly and match: 2 of 2`, and exits with 0. It
   has no SHARED TONES, so nothing on it shows the odd spelling.
3. **A key that's listed twice is filed twice.**

       instrument,key,low_hz,high_hz\nugal,1 dong,280,286\nugal,1\tdong,280,286\n

   It should be refused with `line 3: … is already on line 2`. TO FILE has a line for each row.
4. **A tone of just U+202C isn't blank,** though NOTES.md says that one of only invisible characters
   is. With `--unison 0.5`, two rows that have it, at 280/287 and 581/588, should each stand alone and
   be in tune. The second gets `it can't be matched to its tone`, and the exit code is 1.

### For the owner to decide
These follow NOTES.md, but could hurt.
- **A skipped instrument holds the scale** (the open question). With `ugal,1,280,287`,
  `jegogan,1,140,145` and `--skip ugal`, the jegogan "would bend the scale too far". Without the ugal's
  row it's fixed. The sheet doesn't say that the skipped instrument is the cause.
- **A look-alike letter escapes `--skip`.** If one row spells `ugal` with a Cyrillic а, `--skip ugal`
  prints `Skipped, so leave alone: ugal` above a line that files that row. Such names were settled as
  different before there was a `--skip`. Should it refuse them, or warn?
- **Ditto marks can still hide a row that lacks a pitch.** Under a `notes` column,
  `a,1,280,286,"\na,2,300,,"\n` gives 1 of 1 and exit 0, and key 2 is never mentioned.
- **A crossed pair is filed.** 1807/1800 is under MEASURE AGAIN, but also in TO FILE, to be lowered
  by 14 Hz, and the exit code is 0. If the readings were only swapped, that spoils a good pair.

### What I tried
- 1,500 sets of two or three pairs against a separate search of every plan, with `--skip`, `--unison`
  and a leeway of 0 by exact ratios. The count, the filing and the exit code agreed in all.
- 24,000 made-up sets of up to 100 pairs, with skips, tones, tight leeways and mistyped readings. None
  panicked or took over 1.3 s. 1,000 pairs took about 1 s, and 5,000 took 15.
- Odd files: line endings, encodings, repeated and blank columns, short and long rows, stray quotes,
  the same content twice, odd numbers, accents, a link, and the program's own sheet. A file that's cut
  short inside its last number is read as that shorter number, which no reader of CSV could tell.
- Odd `--skip` names (empty, with a comma or a dash, all of them), a full disk, and a missing
  `main.foreign`.

## 2027-01-06, a second review of the same code
Two small bugs, in reading the header. I found none in the plans. The bug above is still there.
Runs have `--beat 7 --max-move 20 --leeway 10` unless they say otherwise.

### Bug (small): two columns that aren't used can't have one name

    instrument,key,low_hz,high_hz,notes,notes\nugal,1,280,286,x,y\n

NOTES.md says that other columns are ignored, so this should get a sheet that lowers 280 to 279, as it
does if both titles are blank. The program exits with 2, and says `two columns have the same name, on
line 1`, without the name. So does `notes,Notes`, and `tone,tone` without `--unison`.

### Bug (small): an empty row above the header is refused if its cells are quoted

    "","","",""\n"instrument","key","low_hz","high_hz"\n"ugal","1","280","286"\n

NOTES.md says that empty rows are ignored, so this should get that same sheet. It does if the empty row
is `,,,`, or is below the header. The program exits with 2, and says `instrument: there's no column with
this name (no field matches '' or '' or '' or some more), on line 2`, though line 2 has that column.

### For the owner to decide
- **A second run spends the leeway again.** Follow the sample's sheet for `--leeway 5`, enter the new
  pitches, and run it again to check the work. It files six more keys, and puts three more pairs in
  tune. An interval has then changed by 8.22 cents from the first readings. `--max-move` starts afresh
  too. Of 339 made-up sets, 77 got more filing on a second run. Each sheet is right for its own file,
  but neither it nor README.md warns of this.
- **With `--skip`, a key can be filed away from a skipped key that it matches.** The ticket allows it.
  Give `ugal` and `jublag` 281/288, and `pemade` 280/287, all on one tone. With `--unison 0 --skip
  ugal`, the jublag is lowered to 280/287, marked "matches its tone", and is then 1 Hz from the ugal.
- **A ditto mark that a spreadsheet saved is taken for a name.** It's `""""` in the file. With
  `ugal,1,280,286`, then `"""",2,300,306`, and `--skip ugal`, key 2 is filed, under the instrument `"`.
  With `--unison 0.5`, 280/287 on `dong` and 281/288 on a ditto "match: 2 of 2", with exit 0.
- **A limit that's given twice takes its last value.** `--max-move 5 --max-move 50` lowers the low key
  of 280/283 by 24.91 cents, with no warning.
- **65 pairs can take 50 seconds,** where README.md's slowest took under two. It takes `--unison`, a
  tolerance, and a few keys that are nearly a whole leeway from their tone. The file that this Python
  prints takes 50 s with `--beat 7 --max-move 30 --leeway 30 --unison 0.5 --tolerance 2`, 10 s with a
  tolerance of 0.5, and 0.2 s with none. I built it to be slow, and found none that took minutes, so I
  don't count it as a bug. Of 64,000 lifelike sets drawn at random, 19 took over 2 s, and the slowest 11.
  The times vary: the run of 50 s took 27 when it was repeated in a later session.

      off = {('kantilan B', 5): -18.5, ('kantilan B', 7): -21.9, ('kantilan B', 8): 27.4,
             ('kantilan A', 9): 29.1, ('kantilan A', 10): 36.9}
      print('instrument,key,low_hz,high_hz,tone')
      for name, first, keys in [('jegogan', 0, 5), ('jublag', 5, 5), ('penyacah', 10, 5),
          ('ugal', 1, 10), ('pemade A', 6, 10), ('pemade B', 6, 10),
          ('kantilan A', 11, 10), ('kantilan B', 11, 10)]:
        for key, n in enumerate(range(first, first + keys), 1):
          hz = [139, 149, 165, 206, 219][n % 5] * 2 ** (n // 5) + off.get((name, key), 0)
          print(f'{name},{key},{hz:.1f},{hz + 7:.1f},{n}')

### What I tried
- Those 64,000 sets of up to 65 pairs, with exact ties, readings in whole hertz, whole instruments
  that are sharp or flat, a new beat rate, and moves of up to an octave. None panicked or was refused.
  Then I changed the slowest, a little at a time, to make them slower.
- Following the sheets of 339 sets, and running again. Every first sheet kept both limits, by another
  logarithm.
- The ends of every range at once: 20 and 20,000 Hz, a beat of 20,000, and moves of exactly an octave.
- Options that are repeated, empty, shortened or huge, and `--skip` with two names or none.
- Columns whose names resemble the real ones, a row that's commented out, and `-` for a tone. The
  last two are read as ordinary names, which the sheet shows.
- Octave dots, accents and Balinese script in keys and tones, which all stay distinct. `C` and `c` are
  one tone, as NOTES.md says, and SHARED TONES shows it.
- Decimal commas, thousands separators, a space before a quote, and partners of the same pitch.
