# Notes

## Open questions
- SPEC.md doesn't say whether riders who aren't friends score. Here any two riders can slap hands, and friends are worth much more.
- It doesn't say what follows a stall. Here the train rocks for a while, and then the ride ends with the points that it had.

## Rules that must always hold
1. **Once.** A pair of riders scores once in a ride, and never loses its high five.
2. **In reach.** A pair scores when their seats are alongside each other on a side-by-side stretch and their speeds are close enough, and at no other time.
3. **No free speed.** Braking never adds energy, and nothing but a lift does.
4. **An honest warning.** With no stall warning, I reach the next lift if I leave the brake alone. With one, I don't, whatever I do.
5. **A true souvenir.** Every ride ends, with a chart of exactly the riders who reached each other.
6. **A fair ride.** On every coaster, good braking brings all the friends together, and doing nothing brings none.
