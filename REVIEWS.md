# Reviews

## 2027-01-07, at f91bd72: no bug found

### For the owner to decide
Each of these follows README.md or NOTES.md, but could catch a player out.

1. **A jersey can show another rider's whole name.** With `--ride 4 --names Jo,Elias`, the cheat is
   Elias, whose green jersey reads "Eli". The question shows only jerseys and colors. Typing "Eli"
   accuses the rider in black, with no second asking: "Wrong. Eli took 2 turns in the wind". Sam
   and Samuel do the same. This goes further than the open question about Marta and Mark, where
   "mar" is just asked for again. Should the list be refused, the word be asked for again, or the
   question show whole names?
2. **The closing line is two lines with the ticket's own six names.** The first, "To set this ride
   for a friend, use --ride 7", looks complete, and a friend who's sent only that gets Ada to Fay.
   The ticket has the line end with the names. Would you rather it broke before `--ride`?
3. **A line typed early can't be taken back.** In ride 7, "ada" and then "eli" is judged on Ada.
   In a tour, spare lines reach the next stage: with `--tour --ride 7 --names Next`, the lines
   "eli", "next" and "next" accuse Next in stage 2, for 0 points.

### What I tried
- All three stages of 99,000 tours, dealt in a scratch program. None panicked or hung. No riders
  touched, nobody leading behind a barn was in the wind, and the cheat was never in it with nobody
  ahead. The cheat had at most 5 frames in the wind, and the others from 19 to 52.
- 103 whole tours in color, with random names, most of eight letters, read by a script of my own.
  The replays and second looks matched the first viewings, no vermilion came early, and the sweat
  at the front found the cheat. The tallies, dodges, turns and points agreed with the pictures, and
  every line was 80 columns.
- Each of the ticket's cases. Lists with swapped or leftover names, colors, the tour's words,
  spaces, escapes and bytes that aren't UTF-8. Ride numbers and frame times at their limits.
- Accusations with shared initials, accents, emoji, CRLF, cursor keys and pasted text, and names
  that look like a key's code.
- A tour in a terminal of 80 by 24, with "again" twice, stray and long lines, a replay and Ctrl-D.
  Ctrl-C, a closed input, a closed output, and the game piped into itself.

I judged the colors by their codes, and didn't see them on a screen.
