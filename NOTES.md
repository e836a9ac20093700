# Notes

## Open questions
None.

## What must always hold
1. Shelter falls downwind of whatever casts it, and never anywhere else.
2. The cheat really takes the least wind, measured by the same shelter that I see on the page.
3. I can catch the cheat by watching: every honest rider is plainly seen in the wind at the front,
   and the cheat never is. In a single ride or stage 1, I can also find the cheat by counting turns
   and missed turns from the captions. Apart from that count, a mishap never proves guilt.
4. Nothing but that watching and that count gives the cheat away before I've made my accusation.
5. When the road bends, the line forms again along the new wind, with all six on the road.
6. The replay is the very same ride, with the culprit in vermilion and every dodge captioned.
7. I'm told that I'm right if, and only if, I named the cheat.
8. I'm never judged on a line that has anything in its words but one rider's name, color or lone
   initial.
9. In a terminal of 80 by 24, all of a sheet is on the screen while it's being shown.
10. All of the above holds of every stage of a tour, and nothing else gives a stage's cheat away
    before its own accusation.
11. In stages 2 and 3, counting captions never singles out the cheat.
12. Each stage is judged once, and my total is exactly what my accusations and second looks earned.
13. Names never change the ride. The same number gives the same cheating jersey, turns, wind and
    tally, whatever the riders are called.
14. Without `--names`, a ride or a tour prints exactly what it did before there was such an option.
15. Typing the letters on a rider's jersey never accuses a different rider.
16. No single line of the closing message, used as it stands, sets my ride or tour without my names.

## Other rules
- A ride's number fixes its cheat, its turns, its captions and its tally, from version to version.
- The title, the frames of both viewings and the panels of the finish are all 23 rows.
- Landmarks are whole on a straight, though riders, their cries and what they drop may cover one on
  either verge. In a bend they swing out of the picture with the road.
- "Ever facing the wind" in SPEC.md means at the front. The cheat may catch a little while drifting
  back or in a bend.
- Each rider's turn comes three times. In a single ride or stage 1, the cheat dodges two with a
  mishap and one behind a barn. It's two barns in stage 2, and three in stage 3.
- By luck, three honest riders each miss one turn to a mishap, and a fourth gets a barn. In stages 2
  and 3, of the four who are neither cheat nor double, two miss a turn and a third gets a barn.
- Three more honest mishaps cost no turn, and some honest rider has exactly as many mishaps as the
  cheat.
- The double surges heroically at every turn, in the open. Neither they nor the cheat lead through a
  bend. The first viewing's captions would be the same if the two changed roles.
- A tour's stages have 120, 128 and 144 frames, and the same names in every tour. Each stage's cheat
  is drawn afresh, and says nothing about another stage's or another tour's.
- The road bends twice. The picture turns with it, so the riders always head to the right.
- A rider is in the wind when their handlebars are in nobody's wedge. They're then drawn sweating,
  unless they're having a mishap.
- The first viewing and the replay both stop a kilometer from the finish, since the revenge would
  give the cheat away. The ride's number picks one of three revenges.
- In the last kilometer the five copy the cheat's first excuse. Stage 3's cheat made none, so they
  look for a barn instead.
- In an accusation, numbers and accents are parts of words, so "Eli 2" is asked for again. So is a
  line that isn't UTF-8. A cursor key ends a word, and an initial with a cursor key isn't alone.
- A list of names is refused if two riders have one name, counting those left over, or a name is
  another rider's color, or it's Again in a tour. A rider may be called after their own color, or
  Next, Stop or Replay.
- In a tour, the answer to a name that's on another jersey is followed by the offer of a second
  look, if it's unused, as the answer to any stray line is.
- A lone initial accuses nobody if another rider's name or color begins with it too.
- Escape and then "bella" arrives just as Alt-Left and then "ella" does. If both are riding, the
  line is asked for again. So it is if either reading is the letters on a jersey, as with Escape and
  "bjo" when Bjorn and Jo are riding.
- A long name never changes a caption's words or a frame's height, but may use the right margin.
- If the closing line would be wider than the page, its first line ends at "use", and all the
  options go on a second. If they're too wide even for that, the first ends at `--names`, and the
  second has just the list.
- The six names after "Type just one name or color:" go on a second line if they don't fit.
- "again", "replay", "next" and "stop" are split into words as an accusation is, so "next next",
  "re-play" and "n" don't count.
- A stage's verdict stays on the screen whenever I'm choosing. So it's printed again after a replay,
  and when stray lines would push its heading off the top. Otherwise just its last line is.
- The exit code is 0 whether you're right or wrong, 2 for a bad option, 1 if input or output fails,
  and 141, with no message, if the output's reader goes away.
