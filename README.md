# High Five Coasters

High Five Coasters is a game for the terminal. Two roller coasters race over different hills, and run side by side on a few short stretches. You work the brake of the red train, so that its six riders can slap hands with their friends on the blue one.

Two riders slap hands when their seats are within 0.6 m of each other on a stretch, and their speeds are within 1.5 m/s. Friends score 100 and any other pair scores 10, once in each ride. Speed that you give away is gone until the next lift, and too little leaves you rocking in a valley.

## Building it
With Stet installed, run these in the project's folder. The first builds the game, and the second starts it.

    stet release
    out/main

The game needs a Unicode terminal of at least 80 columns by 24 rows. A smaller one cuts parts off.

## Your first ride
1. The menu lists three coasters. Press Enter to ride the first, Little Dippers.
2. A chain pulls both trains up the lift. Under the picture, a heading counts down to the first stretch, and the gauges show what will happen there if you leave the brake alone. For now, you'd be too far ahead and too fast.
3. When the heading says "in 7 s", you're diving into the first valley. Tap Space, about five times a second, until a letter on the gauge of the gap lights up in pink. That takes three or four taps.

         gap  ────────────AB──────────EF──────────CD─●─────────  7.5 m ahead
       speed  ───────────────════════════●══════───────────────  0.6 m/s fast
                     ♥ Lined up: Cal & Cy, Dot & Dev ♥

4. Now leave the brake alone. Friends share an initial, so a lit C means that Cal and Cy will meet. As the trains pass under the banner "HIGH FIVE 1", the screen says "SLAP! Cal & Cy". If you miss, press ← to go back to the top of the lift, and P to try again.
5. There are two more stretches, where you can try for the other friends. After a minute and a half, the ride ends with a souvenir, which is a chart of who reached whom. On it, ♥1 marks friends who met on the first stretch, and ♡ marks friends who missed.
6. Press Q to quit. The souvenir stays in your terminal, and the ride is saved as your best on that coaster.

Braking early drops you back further than braking late, and the brake bites hardest in a valley.

## The keys
| Key | What it does |
|-|-|
| ↑ ↓ and Enter, or 1 to 3 | Choose a coaster |
| W | On the menu, watch the chosen coaster's best ride |
| Space | Brake. Tap it, or hold it |
| L | A light tap of the brake. You can hold it too |
| Enter | After a stall, skip to the souvenir |
| ← | Go back to the top of the last lift, and pause |
| → | In a replay, go to the next top and pause, or to the souvenir |
| T | In a replay, take the ride over |
| P, R, M, Q | Pause, start a fresh ride, menu, quit |

When a tap of Space is too much, or you're close to a stall, use L. It brakes just as hard, but for 0.04 s where Space brakes for 0.12 s. You can use both in one ride, though L adds nothing while a tap of Space is still braking.

## The gauges in detail
The gauges show the next stretch as it will be if you leave the brake alone.

       gap  ────────────AB──────────EF───────●──CD───────────  4.6 m ahead
     speed  ───────────────═════════════════●═───────────────  1.4 m/s fast
                   ♥ Lined up: Cal & Cy, Dot & Dev ♥
    energy  ■■■■■■■■■■■■■■■■■■■■■■■■ 5.9 m to spare            56 km/h

- **Countdown.** The heading counts the seconds, rounded up, until red's front seat gets to the stretch, wherever blue is. From then on it says "right now".
- **Gap.** Friends share an initial, and each letter marks the gap that lines those two up. A letter is lit, as a block of pink, just when they'll meet, and "Lined up" then names them. A green or gold band covers the gaps that you'll slide through, but a letter that will miss stays dark even inside it. The needle is a ●. When it's in a letter's column, that letter is underlined instead, whether or not it's lit.
- **Speed.** If any friends who haven't met will have their seats alongside, it reads the smallest difference in speed at which any of them will. Otherwise it reads the difference once both trains are on the stretch. The needle is on the double line just when that's within 1.5 m/s before rounding, so a reading of 1.5 can be on it or off it.
- **Advice.** The line under the speed is about friends, so other riders may still touch when it says "Too fast for friends." or "Too slow for friends." Once all six pairs have met, "All the friends have met. Other pairs still score 10." takes the place of the lines about speed. When the speed gauge has nothing to read, it says "Far ahead." or "Far behind." until the countdown ends. After that it says "No new friends, but more hands to slap." until the last new pair has touched, and then "That's it for this stretch." On a lift it says "The brake works once you leave the lift."
- **Energy.** "To spare" is the least energy of motion that you'll have at any crest before your next lift or the station, if you stop braking. It's in meters: how much higher that crest could be before it stalled you. A crest is the top of a climb on red's track, and only those still ahead count, so the figure goes up only when you pass the tightest. The bar follows it, and below 1 m the row adds "Close to a stall!" With no crest left, it says "No more hills to climb." Your speed, or BRAKING, is beside it. On a lift it says "The chain has you.", and the stall warning takes over the whole row whenever it's on.
- **From above.** Over the gauges, the trains are drawn at the gap that's shown. Level riders who have slapped hands in this ride, or will on this stretch, are joined by ♥ if they're friends and by │ if not. The others get ×.

## Going back, the album and replays
A lift's top is the moment when the second train gets there. ← puts everything back as it was then, even from a stall or the souvenir, and later presses and slaps never happened. Carrying on with P is one retry, however many lifts you went back, and the souvenir says how many you took.

The album keeps each coaster's best ride, and saves it as soon as it reaches its souvenir. The higher score wins, then fewer retries, then the older ride. Several games can share one album. It's the first of these that's set:

1. The file that `--album` names, as in `out/main --album rides`. Its folder has to exist
2. `$XDG_DATA_HOME/high-five/album`
3. `%LOCALAPPDATA%\high-five\album`
4. `~/.local/share/high-five/album`

A missing file is an empty album. If it's damaged or can't be read, the menu says so, the file is left alone, and your best rides last only until you quit. To start a new album, move that file away and start the game again. An album from before light taps still opens, but once this game has saved to it, the older game can't read it.

If a save fails, the souvenir's screen says "This ride couldn't be saved." The game tries again whenever a ride of your own ends, and when you quit by Q or Ctrl-C. Until that works, a ride that isn't a new best says "An earlier best ride couldn't be saved.", and quitting writes "A best ride couldn't be saved." to standard error, after the souvenir and with the usual exit code. A game that has found its album unreadable gives these messages too, but never writes to it.

W replays a best ride, which changes nothing. At each moment it shows BRAKING, the sparks and the gauges as the ride did once that moment's keys were pressed. T makes it yours, just as if you had gone back to that moment, and its retries count on from the kept ride's.

## Limits
- The advice follows the speed needle, so it may say to keep off the brake where one more tap would line friends up.
- An unreadable album that's put right during a game needs a new game.
- The album in the usual place can't be a link to another folder. `--album` can name one.

## What's proved
`stet prove` proves these rules about what the game works out. They don't reach the screen, the keyboard or the disk. A tick is 0.04 s.

- **Scoring.** A pair scores just when it's in reach, and only once. Nobody scores while a train is on a lift. The score and the souvenir's marks agree with the chart of slaps.
- **Energy.** A moving train's speed follows from its energy. Braking never adds energy, and only the chain of a lift or the station does.
- **The brake.** Space brakes for three ticks and L for one, and neither cuts an earlier press short. If the ride lasts that long, light taps on three ticks in a row do what one tap of Space does.
- **Every ride ends,** with both trains home or after 12 s of rocking. Moving the trains and scoring can't crash the game.
- **The stall warning.** With no more presses, the ride ends in a stall just when the warning is on.
- **Energy to spare.** With no more presses, it's what red has left at the tightest crest ahead. This leaves out a crest that it passes in the very tick when it stops coasting. Starting to brake never raises the figure.
- **The forecast.** With no more presses and no lift on the way, it says rightly whether red will get past the next stretch. If so, it gives the tick when red will get there, and exactly the new pairs who will meet.
- **The needle and the advice.** If the forecast has friends meeting, the speed needle is on the double line. The advice that a stretch is over, or has only other riders left, is chosen only when the forecast agrees.
- **Going back.** A ride is always what the presses that are left make from the start. Neither pausing nor skipping to the souvenir changes it. Carrying on after going back or taking over is exactly one retry.
- **Replays.** A replay is as its ride was at every moment, unless you take it over. Watching changes neither the album nor the souvenir that's kept for when you quit.
- **Best rides.** A ride becomes your best just when it's the coaster's first, or beats the one before. The album that a save builds has each of the file's rides and each of yours, or one as good. A best ride counts as unsaved until a save is reported to have worked.

## What's only tested
`stet test --scripts` tests the rest.

- **The screen and the keys.** That covers all that's drawn or printed, the words of every message, what each key does, the options and the exit codes.
- **The three coasters.** All six pairs of friends can meet on each, none do without braking, and a ride takes under five minutes. The hills, the seating, the brake's strength and which moments are tops are tested too.
- **Stalls.** A stalled train rolls back, swings forward again and scores nothing.
- **The rest of the gauges.** That covers the gaps, that the speed is the smallest difference at which friends pass, rounding the countdown to seconds, and that each piece of advice shows when it should.
- **Three cases that the proofs leave out.** A second press, made before the first has worn off, can't clear the warning or raise the energy to spare. That figure is right for a crest in the tick when red stops coasting. Light taps match Space in a ride that ends before the third.
- **The album's file.** It's kept in the right place, a save that's reported has really happened, and quitting tries a failed one again. Rides read back as they were saved, even from before light taps, and damage is noticed. On a simulated disk, a crash, a power cut or a failing disk leaves the old album or the new one, and games that save at once keep each other's rides.

## What's checked at run time
The proofs take for granted that a layout is sound: each lift is high enough for the hills after it, and each stretch is well clear of the chains and of other stretches. That's checked whenever a ride starts, and tested for all three coasters. Outside a tick, arithmetic and indexes that the compiler can't prove safe are checked as they run.

Whenever the album is read, its checksum is checked, and each ride is ridden again and has to earn the chart and the score that were saved with it.

## The code
NOTES.md has the rules that must always hold. A module's own tests are in it, or in the .tests file of the same name.

| In src/ | What it has |
|-|-|
| track, train | Hills, energy, the brake and stalls |
| course, park | Twin tracks, and the three coasters |
| riders, reach, chart | Seats, who can touch, and the score |
| ride, forecast, warning, spare | One ride, and what's foretold by running a copy of it ahead |
| advice | Which advice to give, and its words |
| recording | A ride with its presses: going back, retries and replays |
| album, album_file, album_place | The best rides, their file, and where that is |
| saving | When to save, and what to say if that fails |
| hands_off, proofs/ | What becomes of a ride that's left alone, and the longer proofs |
| app, view, main | The state around a ride, the keys and the terminal |
| menu, scene, dashboard, souvenir, dots, palette | Drawing |
| view_tests/ | Tests that play the game, with a file for each feature |
| dashboard_tests/ | Tests of the gauges, with a file for each rule |
| taps.tests, helpers.tests | The braking and the rides that tests share |

The scripts in test/ run the built game.
