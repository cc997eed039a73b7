# Notes

## Open questions about the spec
- **Is a change of a few millionths of a cent within a leeway of 0?** Taken as yes. Cents are
  rounded to millionths, so that much can't be told from no change. To refuse it would also refuse
  some plans that keep the scale exactly, and leave pairs uneven or file more than they need.
- **Which intervals make up the scale?** Taken strictly, since filing can't be undone: the interval
  between *any* two low partners in the file, and between any two high partners, as they were
  measured. That includes octaves, and keys of different instruments, so small changes can't add up
  along the scale. To free one pair of instruments from the rest, give it a file of its own.
- **What if the low partner measures above the high one?** "The lower partner" is taken to be the
  key of the lower instrument (the pengumbang). The plan puts it back below if the limits allow, and
  the sheet warns that the two readings may have been swapped. So 1807/1800, which beats at 7 Hz
  already, is filed until its keys have changed places. If "stays the lower one" means the key that
  sounds lower today, such a pair should be left alone instead.
- **Is it worth filing good pairs to fix a bad one?** Taken as yes: even beating comes first, and
  the least filing second. The sheet points out each good pair that's filed for that reason.
- **Is "a pair" two keys or two instruments?** Two matching keys. One hopeless pair doesn't stop the
  rest of its instruments from being tuned.

## Rules that must always hold
1. No key is moved further than I said is safe.
2. No interval of our scale changes by more than my leeway.
3. A pair that's filed ends up beating at my rate, with the lower partner the lower one.
4. A pair that can't be fixed isn't touched at all, and the sheet says so.
5. No plan within my limits fixes more pairs, or fixes as many with less filing.
6. No figure in cents is used unless exp2 turns it back into the ratio that log2 was given.
7. The sheet tells me to file just the keys that the plan moves, each once, and the right way.
8. The sheet blames the scale, for leaving a pair uneven or for filing a good one, only if it's true.

## Other rules that a user would notice
- Pitches are from 20 to 20,000 Hz, the beat is above 0 and at most 20,000 Hz, and both limits are
  from 0 to 1,200 cents. A number with more than two decimals is refused, and never rounded.
- The tolerance has to be less than the beat, or partners could meet or cross.
- A pair outside the tolerance is filed just to its edge, since that's the least filing.
- A pair is never partly fixed, and one that's left alone still counts in the scale's intervals.
- Every pair counts the same. If pairs can't all be fixed together, the plan with the most even pairs
  wins, and then the one with the least filing.
- The gamelan's overall pitch isn't held, beyond the limit on each key.
- An instrument's keys need different names, such as "1 dong" and "6 dong". Case is ignored, and
  so are invisible characters and the kind and number of spaces between words. Letters of different
  alphabets that look alike, such as a Latin and a Cyrillic o, still make different names.
- Columns may come in any order. Other columns and empty rows are ignored, and a file with no pairs
  is an error.
- A quoted cell may have several lines, unless it also has two pitches and as many commas as a row.
  That's taken for a row that stray quote marks have hidden, and the file is refused.
- The sheet keeps the file's order within each section, and rounds cents toward zero.
