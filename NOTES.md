# Notes

## Open questions
None.

## What must always hold
1. Shelter falls downwind of whatever casts it, and never anywhere else.
2. The cheat really takes the least wind, measured by the same shelter that I see on the page.
3. I can catch the cheat by watching: every honest rider is plainly seen in the wind at the front,
   and the cheat never is. Having a mishap proves nothing.
4. Nothing else gives the cheat away before I've made my accusation.
5. When the road bends, the line forms again along the new wind, with all six on the road.
6. The replay is the very same ride, with the culprit in vermilion and every dodge captioned.
7. I'm told that I'm right if, and only if, I named the cheat.
8. I'm never judged on a line that has anything in its words but one rider's name, color or lone
   initial.
9. In a terminal of 80 by 24, all of a sheet is on the screen while it's being shown.

## Other rules
- A ride's number fixes its cheat, its turns, its captions and its tally, from version to version.
- The title, the frames of both viewings and the panels of the finish are all 23 rows.
- Landmarks are whole on a straight, though the last rider can pass in front of a tall one on the
  sheltered side. In a bend they swing out of the picture with the road.
- "Ever facing the wind" in SPEC.md means at the front. The cheat may catch a little while drifting
  back or in a bend.
- Each rider's turn comes three times. The cheat dodges two with a mishap and one behind a barn.
- By luck, three honest riders each miss one turn to a mishap, and a fourth gets a barn. Three more
  honest mishaps cost no turn, and some honest rider has exactly as many mishaps as the cheat.
- The road bends twice. The picture turns with it, so the riders always head to the right.
- A rider is in the wind when their handlebars are in nobody's wedge. They're then drawn sweating,
  unless they're having a mishap.
- The first viewing and the replay both stop a kilometer from the finish, since the revenge would
  give the cheat away. The ride's number picks one of three revenges.
- In an accusation, numbers and accents are parts of words, so "Eli 2" is asked for again. So is a
  line that isn't UTF-8. A cursor key ends a word, and an initial with a cursor key isn't alone.
- The exit code is 0 whether you're right or wrong, 2 for a bad option, 1 if input or output fails,
  and 141, with no message, if the output's reader goes away.
