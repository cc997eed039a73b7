# Notes

## Rules that must always hold
Comments in the code cite these by number.

1. No key is moved further than I said is safe.
2. No interval of our scale changes by more than my leeway. The scale is the interval between *any*
   two low partners in the file, and between any two high partners, as they were measured. That
   includes octaves, keys of different instruments or of one tone, and pairs that are left alone or
   skipped. "Largest change to an interval" goes by all of them.
3. A pair that's filed ends up in tune. It beats at my rate, with the lower partner the lower one,
   and with `--unison` its keys are within my unison of every other in-tune pair of its tone.
4. A pair that doesn't end up in tune isn't touched at all, and the sheet says so.
5. No plan within my limits puts more pairs in tune, or as many with less filing. Every pair counts
   the same.
6. No figure in cents is used unless exp2 turns it back into the ratio that log2 was given.
7. The sheet tells me to file just the keys that the plan moves, each once, and the right way.
8. Every reason and mark on the sheet is true.
9. No key of a skipped instrument is ever filed. The heading names each skipped instrument once,
   ordered and spelled as it first appears in the file.
10. Every pair that isn't skipped is on the sheet. So a file is refused if a wrapped cell looks like a
    row that stray quote marks have hidden, even if it's an honest note or name, and whatever rules 11
    and 14 say. Such a cell has several lines, two pitches and as many commas as a row. In an unused
    column, two of its lines must also look like rows: each has three commas inside the cell, or would
    be as wide as the header without the quote marks.
11. Case, invisible characters, and the kind and amount of white space between words never change
    what's skipped, matched, filed or refused. That goes for instruments, keys, tones, column titles
    and `--skip`. A cell that has only white space and invisible characters is blank.
12. No sheet is made with a ditto mark taken for a name. An instrument, a key or (with `--unison`) a
    tone is refused if it has only the marks `"` `'` `“` `”` `‘` `’` `〃`, apart from white space and
    invisible characters. A key such as `1'` is good.
13. An empty row never changes a good file's sheet, wherever it is, though it counts in line numbers.
    A row is empty if it has only blank cells, quoted or not, and however many. One that has only a
    note may be a pair that was never entered, so it's refused for its blank instrument.
14. An unused column never changes a good file's sheet, even if it shares its title with another,
    unless rule 10 or 13 refuses one of its cells. The used columns are instrument, key, low_hz,
    high_hz and (with `--unison`) tone, and they may come in any order.

## Other rules that a user would notice
- "The lower partner" is the key of the lower instrument (the pengumbang). If it measures above the
  high one, the plan puts it back below if the limits allow, and the sheet warns that the readings
  may have been swapped. So 1807/1800 is filed until its keys have changed places.
- Good pairs are filed if that puts another pair in tune, and the sheet marks each of them.
- A pair outside the tolerance is filed just to its edge, since that's the least filing.
- The gamelan's overall pitch isn't held, beyond the limit on each key.
- Where the same final pitches leave a choice of which pairs are in tune, the first row on which two
  choices differ decides: the choice that has it in tune wins.
- An instrument's keys need different names, such as "1 dong" and "6 dong".
- A file is refused for its first fault. The header comes first, even if no row follows it, and is
  refused with its own line for the first column in rule 14's list that's there twice, or else the
  first that's missing. Next comes a bad row, even if it's skipped, or a file with no pairs. Last come
  the first `--skip` that names no instrument, and a run that skips them all.
- The sheet keeps the file's order within each section, and rounds cents toward zero.
- The sheet shows each tab or line break in a name as one space, leaves out direction marks, and shows
  any other control character as U+FFFD. The line breaks are LF, CR, CR LF, a vertical tab, a form
  feed, U+0085, U+2028 and U+2029.
