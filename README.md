# High Five Coasters

A game for the terminal. You ride the brake of the red train, which races a blue one over different hills. Where the tracks run side by side, riders slap hands if their seats are level and their speeds are close. Speed that you give away is gone until the next lift, and too little leaves you rocking in a valley. Each ride ends with a souvenir chart of who reached whom.

    stet release
    out/main [--album FILE]

It wants a Unicode terminal of at least 80 by 24. A smaller one cuts parts off.

## Playing
| Key | What it does |
|-|-|
| ↑ ↓ and Enter, or 1 to 3 | Choose a coaster |
| W | On the menu, watch the chosen coaster's best ride |
| Space | Brake. Tap it, or hold it |
| L | A light tap of the brake. You can hold it too |
| Enter | After a stall, skip to the souvenir |
| ← | Go back to the top of the last lift, and pause |
| → | In a replay, go to the next top and pause, or to the souvenir |
| T | In a replay, take the ride over |
| P, R, M, Q | Pause, start a fresh ride, menu, quit |

The gauges show the next stretch as it will be if you leave the brake alone:

       gap  ────────────AB──────────EF───────●──CD───────────  4.6 m ahead
     speed  ───────────────═════════════════●═───────────────  1.4 m/s fast
                   ♥ Lined up: Cal & Cy, Dot & Dev ♥
    energy  ■■■■■■■■■■■■■■■■■■■■■■■■ 5.9 m to spare            56 km/h

- **Countdown.** The heading counts the seconds, rounded up, until red's front seat gets to the stretch, wherever blue is. From then on it says "right now".
- **Gap.** Friends share an initial, and each letter marks the gap that lines those two up. A letter is lit, as a block of pink, just when they'll meet, and "Lined up" then names them. A green or gold band covers the gaps that you'll slide through, but a letter that will miss stays dark even inside it. The needle is a ●. When it's in a letter's column, that letter is underlined instead, whether or not it's lit.
- **Speed.** If any friends who haven't met will have their seats alongside, it reads the smallest difference in speed at which any of them will. Otherwise it reads the difference once both trains are on the stretch. The needle is on the double line just when that's within 1.5 m/s before rounding, so a reading of 1.5 can be on it or off it.
- **Advice.** The line under the speed is about friends, so other riders may still touch when it says "Too fast for friends." or "Too slow for friends." Once all six pairs have met, "All the friends have met. Other pairs still score 10." takes the place of the lines about speed. When the speed gauge has nothing to read, it says "Far ahead." or "Far behind." until the countdown ends. After that it says "No new friends, but more hands to slap." until the last new pair has touched, and then "That's it for this stretch." On a lift it says "The brake works once you leave the lift."
- **Energy.** "To spare" is the least energy of motion that you'll have at any crest before your next lift or the station, if you stop braking. It's in meters: how much higher that crest could be before it stalled you. A crest is the top of a climb on red's track, and only those still ahead count, so the figure goes up only when you pass the tightest. The bar follows it, and below 1 m the row adds "Close to a stall!" With no crest left, it says "No more hills to climb." Your speed, or BRAKING, is beside it. On a lift it says "The chain has you.", and the stall warning takes over the whole row whenever it's on.
- **From above.** Over the gauges, the trains are drawn at the gap that's shown. Level riders who have slapped hands in this ride, or will on this stretch, are joined by ♥ if they're friends and by │ if not. The others get ×.

Light a letter, and then leave the brake alone. Braking early drops you back further than braking late, and the brake bites hardest in a valley.

When a tap of Space is too much, or you're close to a stall, use L. It brakes just as hard, but for 0.04 s where Space brakes for 0.12 s. You can use both in one ride, though L adds nothing while a tap of Space is still braking.

Seats have to be within 0.6 m of each other, and speeds within 1.5 m/s. Friends score 100, and any other pair 10.

## Going back, the album and replays
A lift's top is the moment when the second train gets there. ← puts everything back as it was then, even from a stall or the souvenir, and later presses and slaps never happened. Carrying on with P is one retry, however many lifts you went back, and the souvenir says how many you took.

The album keeps each coaster's best ride, and saves it as soon as it reaches its souvenir. The higher score wins, then fewer retries, then the older ride. Several games can share one album. It's the first of these that's set:

1. `--album FILE`, whose folder has to exist
2. `$XDG_DATA_HOME/high-five/album`
3. `%LOCALAPPDATA%\high-five\album`
4. `~/.local/share/high-five/album`

A missing file is an empty album. If it's damaged or can't be read, the menu says so, the file is left alone, and your best rides last only until you quit. To start a new album, move that file away and start the game again. An album from before light taps still opens, but once this game has saved to it, the older game can't read it.

If a save fails, the souvenir's screen says "This ride couldn't be saved." The game tries again whenever a ride of your own ends, and when you quit by Q or Ctrl-C. Until that works, a ride that isn't a new best says "An earlier best ride couldn't be saved.", and quitting writes "A best ride couldn't be saved." to standard error, after the souvenir and with the usual exit code. A game that has found its album unreadable gives these messages too, but never writes to it.

W replays a best ride, which changes nothing. At each moment it shows BRAKING, the sparks and the gauges as the ride did once that moment's keys were pressed. T makes it yours, just as if you had gone back to that moment, and its retries count on from the kept ride's.

## Limits
- The advice follows the speed needle, so it may say to keep off the brake where one more tap would line friends up.
- An unreadable album that's put right during a game needs a new game.
- The album in the usual place can't be a link to another folder. `--album` can name one.

## What's proved
These rules are about what the game works out. Drawing that on the screen, and which key does what, are only tested. A tick is 0.04 s, and after going back, "the ride" is the one that's left.

- **A pair scores once.** No pair is on the chart twice, a tick never removes or changes a slap, and the score is the sum of the chart's pairs.
- **A pair scores just when it's in reach.** Each tick adds exactly the new pairs whose seats are then within 0.6 m on one stretch, at speeds within 1.5 m/s. Nobody scores while either train is on a lift.
- **Speed comes from energy.** A moving train's speed is √(2gh), where h is its energy of motion in meters, and a coasting train goes as far as that speed says.
- **Braking never adds energy,** and neither train gains any except on a lift or in the station. A coasting train that isn't braked loses only drag, and blue is never braked.
- **Three light taps make one.** Space brakes for three ticks and a light tap for one, and neither cuts an earlier press short. Light taps on three ticks in a row move the trains and score just as one tap of Space on the first does. A ride that ends before the third tap is only tested.
- **The stall warning is exact.** With no more presses, the ride ends in a stall just when the warning is on, even in the middle of a press. A train that's short of energy never reaches a lift, however it's braked. Blue never stalls.
- **"To spare" comes true.** With no more presses, it's just what red has left at the tightest crest before the next lift or the station, even in the middle of a press. There's no figure just when there's no such crest, and starting to brake never raises it. A crest that red passes in the very tick in which it stops coasting is left out, but every crest in the park is tested.
- **A stalled train gathers speed as it rolls down any slope.** That it does roll back, and swings forward again before the ride ends, is only tested.
- **Every ride ends,** however it's braked, and moving the trains and scoring can't crash the game. It ends only with both trains home, or after 12 s of rocking. The proof allows it hours, so that it takes under five minutes is only tested.
- **The forecast comes true.** Unless a lift comes first, it says rightly whether red, left alone, will get past the next stretch without stalling. If so, it lists exactly the new pairs who will meet there. That a stalled train scores nothing, even if it rolls back to a stretch, is only tested.
- **The countdown comes true.** With no more presses, red's front seat gets to the stretch in just as many ticks as the forecast says, and nobody has slapped hands there while any are left. Rounding them up to seconds is only tested.
- **The needle doesn't deny a high five.** If the forecast says that friends will meet, the speed gauge's difference is within 1.5 m/s. The needle is on the double line just when that difference is within 1.5 m/s. That it's the smallest difference at which friends pass is only tested.
- **The advice doesn't call a stretch over too soon.** It says "That's it for this stretch." only if the forecast lists no new pair, and "No new friends, but more hands to slap." only if it lists some and none are friends. That they show when they should, and the rest of the advice, is only tested.
- **The souvenir's mark for a pair** says whether they met, whether they're friends, and on which stretch they touched.
- **Pausing and skipping don't change a ride.** While it's paused, nothing moves and the brake does nothing. Skipping a stalled ride ends it just as waiting would.
- **The souvenir that's kept for when you quit** is that of the last ride of your own that ended.
- **A ride is always one unbroken ride.** However often you go back or take over, the trains and the chart are just what the presses that are left make from the start. Going back lands on the latest top before the present moment, and drops exactly the presses from then on, or none in a replay. Which moments count as tops is only tested.
- **Retries are counted fairly.** A fresh ride has none, and the count changes only when you carry on after going back or taking over, by one.
- **A replay ends as its ride did,** with the same chart, stall and retries, unless you take it over. Watching doesn't change the album. That a ride reads back from the file as it was saved is only tested.
- **A replay brakes when its ride did.** At each moment, its trains, its chart and its brake are just as the ride's were after that moment's presses.
- **A better ride becomes your best.** As a ride of your own ends, it becomes the best just when it's the coaster's first, has a higher score, or has the same with fewer retries. A save keeps each ride that it reads from the file, or a better one, and each of your best rides, or one as good. It gives up if it finds the file damaged. The rest of saving is only tested: that those rides are written, that damage is noticed, and that games take turns.
- **An unsaved best ride isn't forgotten.** It counts as unsaved until a save is reported to have worked, and each ride of your own that ends meanwhile calls for another. That the report is true, the try on quitting and the messages are only tested.

The proofs of the warning and of "to spare" share one gap. That a second press, made before the first has worn off, can't clear the warning or raise the figure is only tested.

## What's checked at run time
The proofs take for granted that a layout is sound: each lift is high enough for the hills after it, and each stretch is well clear of the chains and of other stretches. That's checked whenever a ride starts, and tested for all three coasters. Outside a tick, arithmetic and indexes that the compiler can't prove safe are checked as they run.

Whenever the album is read, its checksum is checked, and each ride is ridden again and has to earn the chart and the score that were saved with it.

## What's only tested
- That all six pairs of friends can meet on each coaster, and none do without braking.
- The coasters' hills and seating, and how hard the brake bites.
- The forecast's gaps.
- Everything that's drawn, including the lit and underlined letters, the hearts, the warning and the row of energy. The dashboard is compared with what then happens, on rides with generated braking.
- That a crash, a power cut or a failing disk leaves the old album or the new one, and that games which save at once keep each other's rides. Those run on a simulated disk.
- That an album from before light taps opens, and its rides earn the same souvenirs.
- Where the album is, and what the screens say when it can't be read or saved.
- The keys, which are compared with a plain model, and what's printed on quitting.

## The code
| In src/ | |
|-|-|
| track, train | Hills, energy, the brake and stalls |
| course, park | Twin tracks, and the three coasters |
| riders, reach, chart | Seats, who can touch, and the score |
| ride, forecast, warning, spare | One ride, and what's foretold by running a copy of it ahead |
| recording | A ride with its presses: going back, retries and replays |
| album, album_file, album_place | The best rides, their file, and where that is |
| hands_off, proofs/ | What becomes of a ride that's left alone, for the proofs |
| app, view, main | The state around a ride, the keys and the terminal |
| menu, scene, dashboard, souvenir, dots, palette | Drawing |
