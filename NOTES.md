# Notes

## Open questions about the spec
- Should a wrapped cell that looks like a hidden row be refused? The ticket on reading files says that
  an unused column, or a line break in a name, never changes the answer. But a note whose second line is
  `a,2,300,306,` is saved just as two stray quote marks are. I kept the refusal, by rule 10.
- Should a row that has only a note be ignored? It's still refused for its blank instrument, since it
  isn't empty and may be a pair that was never entered. So an unused column can't fill in an empty row.

## Rules that must always hold
1. No key is moved further than I said is safe.
2. No interval of our scale changes by more than my leeway, even one to a skipped instrument's key.
3. A pair that's filed ends up in tune. It beats at my rate, with the lower partner the lower one,
   and with `--unison` its keys are within my unison of every other in-tune pair of its tone.
4. A pair that doesn't end up in tune isn't touched at all, and the sheet says so.
5. No plan within my limits puts more pairs in tune, or as many with less filing.
6. No figure in cents is used unless exp2 turns it back into the ratio that log2 was given.
7. The sheet tells me to file just the keys that the plan moves, each once, and the right way.
8. Every reason and mark on the sheet is true.
9. No key of a skipped instrument is ever filed.
10. Every pair of the other instruments is on the sheet, and every skipped instrument is named in its
    heading.
11. Another kind of white space between a name's words, or an invisible character in a name, never
    changes what's skipped, matched, filed or refused, unless it makes the name look like a hidden row.
12. No sheet is made with a ditto mark taken for a name.
13. Adding an empty row or an unused column to a good file never changes its sheet, unless the column
    has a cell that looks like a hidden row, or fills in a row that was empty.

## Other rules that a user would notice
- A pair is two matching keys. One hopeless pair doesn't stop the rest of its instruments from being
  tuned.
- The scale is the interval between *any* two low partners in the file, and between any two high
  partners, as they were measured. That includes octaves, and keys of different instruments, even on
  one tone. So the leeway also limits how far two keys of a tone can be brought together.
- A change of a few millionths of a cent is within a leeway of 0.
- "The lower partner" is the key of the lower instrument (the pengumbang). If it measures above the
  high one, the plan puts it back below if the limits allow, and the sheet warns that the readings
  may have been swapped. So 1807/1800 is filed until its keys have changed places.
- Good pairs are filed if that puts another pair in tune, and the sheet marks each of them.
- Pitches are from 20 to 20,000 Hz, the beat is above 0 and at most 20,000 Hz, and both limits are
  from 0 to 1,200 cents. A number with more than two decimals is refused, and never rounded.
- The tolerance has to be less than the beat, or partners could meet or cross.
- A pair outside the tolerance is filed just to its edge, since that's the least filing.
- A pair is never partly fixed, and one that's left alone still counts in the scale's intervals.
- Every pair counts the same. If pairs can't all be fixed together, the plan with the most pairs in
  tune wins, and then the one with the least filing.
- Where the same final pitches leave a choice of which pairs are in tune, the first row on which two
  choices differ decides: the choice that has it in tune wins.
- The gamelan's overall pitch isn't held, beyond the limit on each key.
- An instrument's keys need different names, such as "1 dong" and "6 dong".
- In instruments, keys, tones, column titles and `--skip`, case and invisible characters are ignored,
  and any run of white space between words counts as one space.
- The sheet shows each tab or line break in a name as one space, leaves out direction marks, and shows
  any other control character as U+FFFD. The line breaks are LF, CR, CR LF, a vertical tab, a form
  feed, U+0085, U+2028 and U+2029.
- A tone that has only spaces or invisible characters is blank.
- An instrument, a key or (with `--unison`) a tone is refused as a ditto mark if it has only the marks
  `"` `'` `“` `”` `‘` `’` `〃`, apart from spaces and invisible characters. A key such as `1'` is good.
- The used columns are instrument, key, low_hz, high_hz and (with `--unison`) tone. They may come in
  any order. Others are ignored, and may share a title. A file with no pairs is an error.
- The header is checked first, even if no row follows it. It's refused with its own line, for the first
  used column in that list that's there twice, or else the first that's missing.
- A row is empty if it has only blank cells, quoted or not, and however many. It's ignored wherever it
  is, and still counts in line numbers.
- A quoted cell may have several lines, unless it also has two pitches and as many commas as a row.
  That's taken for a row that stray quote marks have hidden, and the file is refused. In an unused
  column, two of its lines must also look like rows. Such a line has three commas inside the cell, or
  would be as wide as the header without the quote marks.
- The sheet keeps the file's order within each section, and rounds cents toward zero.
- A skipped pair is in no table and no count, and doesn't affect the exit code. No pair has to match
  it, and SHARED TONES goes by the other rows alone. "Largest change to an interval" does include the
  intervals to its keys.
- The heading names each skipped instrument once, ordered and spelled as it first appears in the file.
- A bad row is refused first, even if it's skipped. Next comes the first `--skip` that names no
  instrument, and then a run that skips them all.
