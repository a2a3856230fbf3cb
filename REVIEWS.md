# Reviews
The bugs below have been fixed, and the ticket in 6c845f1 settled the questions. README.md gives the limits that stay.

## 2027-01-08, at 3e0d11a
Two bugs, both small and both in what's drawn. I saw no wrong score, no panic and no damage to an album. Times are the ride's own, and taps are 0.2 s apart unless it says otherwise.

### Bugs
1. **A replay never shows a light tap.**
   - Input: with no album, ride Little Dippers to the souvenir with L at 8.80, 8.84, 8.88, 9.00, 9.04, 9.08, 9.20, 9.24 and 9.28 s. Then press M and W.
   - Right answer: BRAKING and the sparks show where the ride braked, as they did while it was ridden. The ticket for replays (d713700) has W replay a ride "with its braking and gauges", and by rule 17 these taps do what 3 taps of Space from 8.8 s do. The replay of those says BRAKING on 6 frames.
   - What it did: no frame says BRAKING, so the gauges move for no visible reason. The souvenir's 200 points are right.
   - To see it by hand, hold L until the train stalls, and watch that. In the built game, 0 of 1,003 captures of the replay said BRAKING, against 340 of 1,003 with Space held. A capture in the middle of the braking had no sparks either.
2. **A gap of 100 m or more behind is cut off at 80 columns.**
   - Input: Little Dippers at 80 by 24, with Space at every tick from 7.2 s to 10.4 s. Look at 12.0 s.
   - Right answer: "117.3 m behind", since README.md says that only a smaller terminal cuts parts off.
   - What it did: "117.3 m behin".

### For the owner to decide
- **Should quitting try again to save a best ride, or say that it's being lost?** Start with `--album x/a` and no folder x, and finish a ride. It says "This ride couldn't be saved." Make x, and ride to the same score again. That souvenir has no warning, the menu shows the best as usual and quitting says nothing, but x is still empty. NOTES.md says that it waits for the next new best, yet a player who repeats a perfect ride to get it saved would think that had worked.
- **Should saving start again once the album is readable?** Empty the file during a game, finish a best ride, and put the good file back. Later best rides still "couldn't be saved", and are lost on quitting. NOTES.md says so.
- **Should "Keep off the brake." show when one more tap would line friends up?** On Little Dippers, after 19 taps of Space from 12.6 s, the advice at 16.4 s is "Too slow for friends. Keep off the brake." Obeying it earns 50 points. One more tap, right then, lights E and F and earns 270. The advice follows the needle, as the tickets asked.
- **Should the album in the usual place be allowed to be a link?** If `~/.local/share/high-five/album` is a symbolic link to a good album in another folder, the menu says that it can't be read, and nothing is saved. A link that `--album` names works, and so does linking the whole `high-five` folder.

### What I tried
- 300 random rides with both kinds of tap, each with two retries, against a separate model of the physics. The scores, lengths and stalls agreed, and each ride was saved, read back and replayed to the same chart. Only two of them stalled.
- A search of that model for extreme gaps and misleading advice, whose finds I then saw in a `Session`.
- The built game in a terminal, with 24 setups of the album: links, odd names, empty or relative settings, no home, a missing folder, a folder or a device as the file, and files that were empty or cut short.
- Three games saving to one album, an album replaced during a game, and 4,500 random keys while resizing between 1 by 1 and 250 by 70.
- Not tried: files that the player has no permission for, since this ran as root.

## 2027-01-08, a second review, at 9a3305b
One more small bug, again in what's drawn. The code is as it was, so the bugs and questions above still stand.

### Bugs
1. **When red is far ahead, the countdown to a stretch runs to its end, not its start.**
   - Input: Camelback Twins, with no braking. Look at 26.0 s and 27.4 s.
   - Right answer: "Stretch 2 of 4, in 1 s" and then "right now". Red is on that stretch from 26.2 s to 28.96 s, and blue is never on it with red, so there's no meeting to count down to.
   - What it did: "in 3 s" and then "in 2 s", when the whole train is drawn under the HIGH FIVE 2 banner. "Right now" comes only as red leaves. So a player who's told "Far ahead. Brake!" seems to have 2.8 s more to do it in.
   - With no braking, it's also over 2 s late on Camelback's stretch 4, and on Midnight Gemini's 3 and 5.

### For the owner to decide
- **Should "Far ahead. Brake!" stop before it stalls the train?** On Midnight Gemini, do nothing until 54.0 s, and then tap Space for as long as it says that. It goes on saying it over "Close to a stall!" from 58.0 s, and over the stall warning at 59.2 s. The 27 taps earn nothing, and the ride stalls with two stretches to go. The ticket about advice (01dc188) left this line as it was.
- **Should the advice go on about friends once all six pairs have met?** On Little Dippers, tap Space 3 times from 8.8 s, 6 from 34.2 s and 3 from 35.6 s. With ♥♥♥♥♥♥ at the top and no letter left to light, it says "Too fast for friends. Brake early to drop back, …" from 61.72 s to 77.72 s.

### What I tried
- Every frame of 90 rides with Space alone, against the game from before light taps (815087e). Only the line of keys differed, so rule 18 held. I searched those frames for rows that contradict each other. 32 of the rides stalled, and none scored after its stall.
- 116 rides that obeyed the advice to brake for up to 16 s, starting every 2 s.
- Real saves in the built game: killed at four points, with a failing write, sync or rename, with the terminal closed meanwhile, and with another game holding the lock. I saw no damaged album, and each failed save said so. Also the older game and today's, open on one album.
- Ctrl-C and four signals, which each put the terminal back and printed the souvenir. Ctrl-Z and `fg`, pasted text, bursts of keys with 12 retries, bad options, piped output, and lit letters with 256 colors, 16 and none.
- The real clock. An unbraked Little Dippers took 88.7 s from 80 by 24 up to 300 by 80, and with a key held. At 80 by 24 in full color it writes 160 KB a second, and a terminal that took only 60 KB a second slowed the ride to 247 s.
- Not tried: real file permissions, since this ran as root too.
