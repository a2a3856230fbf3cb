# Notes

## Open questions
None.

## Rules that must always hold
After going back, rules 1 to 11, 17 and 20 are about the ride that's left.

1. **Once.** A pair of riders scores once in a ride, and never loses its high five.
2. **In reach.** A pair scores when their seats are alongside each other on a side-by-side stretch and their speeds are close enough, and at no other time.
3. **No free speed.** Braking never adds energy, and nothing but a lift does.
4. **An honest warning.** With no stall warning, I reach the next lift if I leave the brake alone. With one, I don't, whatever I do.
5. **A true souvenir.** Every ride ends, with a chart of exactly the riders who reached each other.
6. **A fair ride.** On every coaster, good braking brings all the friends together, and doing nothing brings none.
7. **Honest letters.** If I leave the brake alone, the friends whose letters are lit meet on that stretch, and no other new friends do.
8. **An honest needle.** It's on the double line just when the gauge's difference in speed is within 1.5 m/s, before any rounding. Whenever a letter is lit, it's on the line.
9. **Honest hearts.** From above, ♥ or │ joins two riders only if they have slapped hands in this ride or will on this stretch.
10. **An honest reserve.** If I leave the brake alone, "to spare" is what I really have left at the tightest crest ahead. Braking never raises it.
11. **Honest advice.** Once it says "That's it for this stretch.", nobody else slaps hands there if I leave the brake alone.
12. **One unbroken ride.** However often I go back or take over, the chart is that of one unbroken ride with the presses that are left.
13. **A true replay.** A replay ends with the very souvenir that its ride earned, also after I quit and start again. Watching changes neither the album nor the souvenir that's printed.
14. **Only better.** A saved best ride is only ever replaced by a better one, even with two games open. The higher score wins, then fewer retries, then the older ride.
15. **A safe album.** Killing the game leaves the old album or the new one. One that's damaged or can't be read is left untouched.
16. **Honest retries.** Carrying on after going back or taking over is one retry, however far back I went. Going back never lowers the count.
17. **Three light taps make one.** Light taps on three ticks in a row, with no other braking near them, do just what one tap of Space on the first of those ticks does.
18. **The same Space.** A ride in which I use only Space is exactly as it was before there were light taps.
19. **No silent loss.** When I quit by Q or Ctrl-C, each of my best rides has been saved, or the album has one as good, or I'm told that one couldn't be saved.
20. **An honest countdown.** If I leave the brake alone, it comes true. Nobody ever slaps hands on a stretch while it's still counting down to that stretch.
21. **The same braking.** A replay shows the braking at just the moments when its ride did.

## Other rules
- The trains wait for each other at the top of each lift, and leave together. Nobody scores on a lift.
- Only the red train has a brake, and it does nothing on a lift or after a stall.
- From above, riders count as level when their seats are in reach at the gap that's shown. Two who have already slapped hands stay joined whenever they're level, at any speed.
- A press is a tap of Space, which brakes for 0.12 s, or of L, which brakes as hard for 0.04 s. L works just where Space does. The brake fades out at a walking pace.
- Presses that overlap don't add up, and none cuts another short. So L adds nothing while a tap of Space is still braking, two taps of L in one tick are one, and both keys in one tick count as Space.
- A press can't be taken back, so the stall warning, the forecast and "to spare" allow for it at once. A crest that red passes in the middle of a press counts only the braking before it.
- Where the top of a climb is level, the crest is its far end. It's no longer ahead once the middle of the train is on it. The top of a lift isn't a crest.
- A stalled train rocks at double time for 12 s, and then the ride ends.
- Each coaster always has the same hills and seating, so the same braking gives the same ride.
- Quitting prints the last souvenir that the player earned, if there was one, even after going back from it.
- A ride starts on its first lift. The chain in the station at the end isn't a lift, so it has neither a top nor the advice about the brake.
- Going back to a moment, or taking over at it, drops a press made in that very tick. One made earlier goes on braking until it wears off.
- A retry is counted when P carries on, even if ← comes again before the next tick.
- A screen lists ←, →, T and W only when they would do something.
- The album is read when the game starts, and again whenever it saves. That's when another game's rides show up. Of two equal rides from two games, the one that was saved first stays.
- A signal, such as SIGTERM or closing the terminal, doesn't try a failed save again, but the game still writes "A best ride couldn't be saved."
- A souvenir has at most one notice that a ride couldn't be saved, and a new best's own comes first. It isn't printed, or shown in a replay.
- An album counts as damaged if it's an empty file, or if one of its rides no longer earns the souvenir that was saved with it.
- The game makes the album's usual folder, but not the folder of a file that `--album` names.
