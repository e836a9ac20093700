# Notes

## Open questions
- SPEC.md says both that the cheat avoids "ever facing the wind" and that they take "the least wind".
  Here the cheat never faces it at the front, but can catch a little while drifting to the back or
  in a bend, as everyone does.

## What must always hold
1. Shelter falls downwind of whatever casts it, and never anywhere else.
2. The cheat really takes the least wind, measured by the same shelter that I see on the page.
3. I can catch the cheat by watching: every honest rider is plainly seen in the wind at the front,
   and the cheat never is. Having a mishap proves nothing.
4. Nothing else gives the cheat away before I've made my accusation.
5. When the road bends, the line forms again along the new wind, with all six on the road.
6. The replay is the very same ride, with the culprit in vermilion and every dodge captioned.
7. I'm told that I'm right if, and only if, I named the cheat.
