# Notes

## What must always hold
These hold of a single ride, and of every stage of a tour.

1. Shelter falls downwind of whatever casts it, and never anywhere else.
2. The cheat really takes the least wind, measured by the same shelter that I see on the page.
3. I can catch the cheat by watching: every honest rider is plainly seen in the wind at the front,
   and the cheat never is. Counting turns and missed turns from the captions also finds the cheat of
   a single ride or stage 1, but counting captions never does in stages 2 and 3. Nothing else, such
   as a mishap or an earlier stage, gives a cheat away before I've made that accusation.
4. When the road bends, the line forms again along the new wind, with all six on the road.
5. The replay is the very same ride, with the culprit in vermilion and every dodge captioned.
6. I'm told that I'm right if, and only if, I named the cheat.
7. I'm never judged on a line that has anything in its words but one rider's name, color or lone
   initial, and typing the letters on a rider's jersey never accuses a different rider.
8. Each stage is judged once, and my total is exactly what my accusations and second looks earned.
9. In a terminal of 80 by 24, all of a sheet is on the screen while it's being shown.
10. A number fixes its cheating jersey, turns, wind, captions and tally, from version to version.
    Names never change the ride.
11. No single line of the closing message, used as it stands, sets my ride or tour without my names.

## Other rules

### The ride
- "Ever facing the wind" in SPEC.md means at the front. The cheat may catch a little while drifting
  back or in a bend.
- Each rider's turn comes three times. In a single ride or stage 1, the cheat dodges two with a
  mishap and one behind a barn. It's two barns in stage 2, and three in stage 3.
- By luck, three honest riders each miss one turn to a mishap, and a fourth gets a barn. In stages 2
  and 3, of the four who are neither cheat nor double, two miss a turn and a third gets a barn.
  Three more honest mishaps cost no turn.
- The first viewing calls every spell behind a barn a heroic surge, whoever rides it. A verdict
  doesn't count one as a turn in the wind.
- The double surges heroically at every turn, in the open. Neither they nor the cheat lead through a
  bend. The first viewing's captions would be the same if the two changed roles.
- A tour's stages have 120, 128 and 144 frames, and the same names in every tour. A stage's cheat
  says nothing about another tour's.
- The first viewing and the replay both stop a kilometer from the finish, since the revenge would
  give the cheat away. The ride's number picks one of three revenges.
- The cheat is in the wind for the whole finish. In the last kilometer the five copy the cheat's
  first excuse. Stage 3's cheat made none, so they look for a barn instead.

### The page
- The title, the frames of both viewings and the panels of the finish are all 23 rows.
- The road bends twice. The picture turns with it, so the riders always head to the right. They
  never overlap, and whoever is first in line has nobody ahead of them.
- Landmarks keep to the verges. They're whole on a straight, though riders, their cries and what
  they drop may cover one. In a bend they swing out of the picture with the road.
- A rider is in the wind when their handlebars are in nobody's wedge. They're then drawn sweating,
  unless they're having a mishap.
- A long name never changes a caption's words or a frame's height, but may use the right margin. The
  tally's bars begin in one column, after the longest name.
- The six names after "Type just one name or color:" go on a second line if they don't fit.
- If the closing line would be wider than the page, its first line ends at "use", and all the
  options go on a second. If they're too wide even for that, the first ends at `--names`, and the
  second has just the list.
- A stage's verdict stays on the screen whenever I'm choosing. So it's printed again after a replay,
  and when stray lines would push its heading off the top. Otherwise just its last line is.

### Typed lines and exit codes
- In an accusation, numbers and accents are parts of words, so "Eli 2" is asked for again. So is a
  line that isn't UTF-8. A cursor key ends a word, and an initial with a cursor key isn't alone.
- Escape and then "bella" arrives just as Alt-Left and then "ella" does. If both are riding, the
  line is asked for again. So it is if either reading is the letters on a jersey, as with Escape and
  "bjo" when Bjorn and Jo are riding.
- "again", "replay", "next" and "stop" are split into words as an accusation is, so "Next!" counts,
  and "next next", "re-play" and "n" don't.
- At a stage's question, the answer to a stray line, or to a name that's on another jersey, is
  followed by the offer of a second look if that's unused.
- The exit code is 0 whether I'm right or wrong, 2 for a bad option, 1 if input or output fails, and
  141, with no message, if the output's reader goes away.
