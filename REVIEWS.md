# Reviews

## 2027-01-07, at f91bd72: no bug found

### For the owner to decide
Each of these follows README.md or NOTES.md, but could catch a player out.

1. **A jersey can show another rider's whole name.** With `--ride 4 --names Jo,Elias`, the cheat is
   Elias, whose green jersey reads "Eli". The question shows only jerseys and colors. Typing "Eli"
   accuses the rider in black, with no second asking: "Wrong. Eli took 2 turns in the wind". Sam
   and Samuel do the same. This goes further than the open question about Marta and Mark, where
   "mar" is just asked for again. Should the list be refused, the word be asked for again, or the
   question show whole names?
2. **The closing line is two lines with the ticket's own six names.** The first, "To set this ride
   for a friend, use --ride 7", looks complete, and a friend who's sent only that gets Ada to Fay.
   The ticket has the line end with the names. Would you rather it broke before `--ride`?
3. **A line typed early can't be taken back.** In ride 7, "ada" and then "eli" is judged on Ada.
   In a tour, spare lines reach the next stage: with `--tour --ride 7 --names Next`, the lines
   "eli", "next" and "next" accuse Next in stage 2, for 0 points.

### What I tried
- All three stages of 99,000 tours, dealt in a scratch program. None panicked or hung. No riders
  touched, nobody leading behind a barn was in the wind, and the cheat was never in it with nobody
  ahead. The cheat had at most 5 frames in the wind, and the others from 19 to 52.
- 103 whole tours in color, with random names, most of eight letters, read by a script of my own.
  The replays and second looks matched the first viewings, no vermilion came early, and the sweat
  at the front found the cheat. The tallies, dodges, turns and points agreed with the pictures, and
  every line was 80 columns.
- Each of the ticket's cases. Lists with swapped or leftover names, colors, the tour's words,
  spaces, escapes and bytes that aren't UTF-8. Ride numbers and frame times at their limits.
- Accusations with shared initials, accents, emoji, CRLF, cursor keys and pasted text, and names
  that look like a key's code.
- A tour in a terminal of 80 by 24, with "again" twice, stray and long lines, a replay and Ctrl-D.
  Ctrl-C, a closed input, a closed output, and the game piped into itself.

I judged the colors by their codes, and didn't see them on a screen.

## 2027-01-07, at 104b435: one small bug, in the pictures only

### Bug
1. **A rider who has just left the front rubs out part of a landmark on the windward verge.**
   - Input: `--ride 2`, frame 49, which is on a straight.
   - Right answer: the whole cow. NOTES.md says that landmarks are whole on a straight, and excepts
     only the last rider, on the sheltered side.
   - What it did: Dot, level with the new leader and on the windward side, is printed over all
     four of the cow's legs.

         (oo)██▀▄█╮          (oo)██▀▄█╮
          ‾‾ ▌▌ ▐▐            ‾‾ °'Dot●
         the whole cow       frame 49

   Some rider other than the last cuts into a landmark on a straight in 79 of rides 0 to 99. Mostly
   it's a cell or two of a barn's roof, as in ride 0 at frame 65. In frame 113 of that ride it's six
   cells of a haystack. I saw no rider hidden by it, and it doesn't affect the verdict.

### For the owner to decide
1. **With 16 colors, purple and pink are both magenta.** That's what `TERM=xterm`, `screen` or
   `linux` gets. In xterm's usual palette, Cor is (205, 0, 205) and Fay is (255, 0, 255), and I'd
   have called both pink. The letters tell them apart, and the question labels the colors. But
   `--names Jo,Kim,Marta,Luis,Noor,Mark` puts "Mar" on both, in white on one and black on the other.
   This bears on the open question in NOTES.md.
2. **Rules 3 and 4 in NOTES.md promise more than a single ride or stage 1 gives.** In all 500 that I
   tried, the cheat was the only rider whom the captions put at the front just once. And by the
   notes' own counts, a second mishap that costs a turn does prove guilt there. The tour's ticket
   knew of the captions and kept single rides as they were, so I don't count it as a bug. Should
   the two rules say so?

### What I tried
I looked where the review above didn't. Its three questions still stand.
- A frame and a replay frame drawn as images, in full color, 256 and 16 colors, with a renderer of
  my own. Nine settings of `TERM`, `NO_COLOR` and the like, each with all three of `--color`.
- The last kilometer and the three revenges, by eye, and their width with the longest names.
- 160 rides and tours with random lines typed, against a build from before `--names`, and the 80
  rides against one from before the tour. All printed exactly the same.
- Every frame of both viewings in tours 1000 to 1499. All six riders and each cry were whole, a barn
  was in view whenever the replay named one, and the cheat never sweated at the front, even level
  with the leader. In stages 2 and 3, neither the counts nor the order of the captions told the
  cheat from the double. One stage's cheat was no clue to the next stage's, or the next tour's.
- In a terminal: the pace (10 seconds for the title and 60 for the ride), suspending and resuming,
  the signal for a resize, Ctrl-S, a terminal left non-blocking, Ctrl-D after a word, two minutes
  spent at the question, and hanging up.
- Options that are repeated, cut short, joined with "=" or missing their values. A second `--names`
  or `--ride` replaces the first.

## 2027-01-07: the owner's answers
Every question above is settled, and NOTES.md and README.md have the rules.
- A jersey that shows another rider's name, and the closing line's break, were faults, now fixed.
- The rider in front of the cow isn't a bug. The note was too strict.
- Lines typed early, the 16 colors, counting from the captions and two jerseys that read "Mar" all
  stay as they are.
