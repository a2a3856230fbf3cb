# Notes

## Open questions
None.

## Rules that must always hold
The code's comments cite these by name. After going back, "the ride" is the one that's left.

1. **Once.** A pair of riders scores once in a ride, and never loses its high five.
2. **In reach.** A pair scores when their seats are alongside each other on a side-by-side stretch and their speeds are close enough, and at no other time.
3. **No free speed.** Braking never adds energy, and nothing but a lift does.
4. **Three light taps make one.** Light taps on three ticks in a row, with no other braking near them, do just what one tap of Space on the first of those ticks does.
5. **A true souvenir.** Every ride ends, with a chart of exactly the riders who reached each other.
6. **A fair ride.** On every coaster, good braking brings all the friends together, and doing nothing brings none.
7. **An honest warning.** With no stall warning, I reach the next lift if I leave the brake alone. With one, I don't, whatever I do.
8. **An honest reserve.** If I leave the brake alone, "to spare" is what I really have left at the tightest crest ahead. Braking never raises it.
9. **An honest countdown.** If I leave the brake alone, it comes true. Nobody ever slaps hands on a stretch while it's still counting down to that stretch.
10. **Honest letters.** If I leave the brake alone, the friends whose letters are lit meet on that stretch, and no other new friends do.
11. **An honest needle.** It's on the double line just when the gauge's difference in speed is within 1.5 m/s, before any rounding. Whenever a letter is lit, it's on the line.
12. **Honest hearts.** From above, ♥ or │ joins two riders only if they have slapped hands in this ride or will on this stretch.
13. **Honest advice.** Once it says "That's it for this stretch.", nobody else slaps hands there if I leave the brake alone.
14. **One unbroken ride.** However often I go back or take over, the chart is that of one unbroken ride with the presses that are left.
15. **Honest retries.** Carrying on after going back or taking over is one retry, however far back I went. Going back never lowers the count, even before the next tick.
16. **A true replay.** A replay shows the braking at just the moments when its ride did, and ends with the very souvenir that it earned, also after I quit and start again. Watching changes neither the album nor the souvenir that's printed.
17. **Only better.** A saved best ride is only ever replaced by a better one, even with two games open. The higher score wins, then fewer retries, then the older ride, which between two games is the one that was saved first.
18. **A safe album.** Killing the game leaves the old album or the new one. One that's damaged or can't be read is left untouched.
19. **No silent loss.** When I quit by Q or Ctrl-C, each of my best rides has been saved, or the album has one as good, or I'm told that one couldn't be saved.

## Other rules
- Each coaster always has the same hills and seating, so the same braking gives the same ride.
- A ride starts on its first lift. The trains wait for each other at the top of each lift, and leave together. The chain in the station at the end isn't a lift, so it has neither a top nor the advice about the brake.
- Neither Space nor L slows the train on a lift or after a stall, and the brake fades out at a walking pace.
- Presses that overlap don't add up, and none cuts another short, so two taps of L in one tick are one, and both keys in one tick count as Space. The stall warning, the forecast and "to spare" allow for a whole press at once. Going back to a moment, or taking over at it, drops a press made in that very tick, and one made earlier goes on braking until it wears off.
- Where the top of a climb is level, the crest is its far end. It's no longer ahead once the middle of the train is on it, and if that's in the middle of a press, it counts only the braking before it. The top of a lift isn't a crest.
- A stalled train rocks at double time for 12 s, and then the ride ends.
- From above, riders count as level when their seats are in reach at the gap that's shown. Two who have already slapped hands stay joined whenever they're level, at any speed.
- A screen lists ←, →, T and W only when they would do something.
- Quitting prints the last souvenir that the player earned, if there was one, even after going back from it.
- The album is read when the game starts, and again whenever it saves. That's when another game's rides show up.
- An album counts as damaged if it's an empty file, or if one of its rides no longer earns the souvenir that was saved with it.
- The game makes the album's usual folder if it's missing.
- A souvenir has at most one notice that a ride couldn't be saved, and a new best's own comes first. It isn't printed, or shown in a replay.
- A signal, such as SIGTERM or closing the terminal, doesn't try a failed save again, but the game still writes "A best ride couldn't be saved."
