# High Five Coasters

A game for the terminal. You ride the brake of the red train, which races a blue one over different hills. Where the tracks run side by side, riders slap hands if their seats are level and their speeds are close. Speed that you give away is gone until the next lift, and too little leaves you rocking in a valley. Each ride ends with a souvenir chart of who reached whom.

    stet release
    out/main

It wants a Unicode terminal of at least 80 by 24. A smaller one cuts parts off.

## Playing
| Key | What it does |
|-|-|
| ↑ ↓ and Enter, or 1 to 3 | Choose a coaster |
| Space | Brake. Tap it, or hold it |
| Enter | After a stall, skip to the souvenir |
| P, R, M, Q | Pause, restart, menu, quit |

The gauges show the next stretch as it will be if you leave the brake alone:

       gap  ────────────AB──────────EF───────●──CD───────────  4.6 m ahead
     speed  ───────────────═════════════════●═───────────────  1.4 m/s fast
                   ♥ Lined up: Cal & Cy, Dot & Dev ♥
    energy  ■■■■■■■■■■■■■■■■■■■■■■■■ 5.9 m to spare            56 km/h

- **Gap.** Friends share an initial, and each letter marks the gap that lines those two up. A letter is lit just when they'll meet, and "Lined up" then names them. A band covers the gaps that you'll slide through, but a letter that will miss stays dark even inside it.
- **Speed.** If any friends who haven't met will have their seats alongside, it reads the smallest difference in speed at which any of them will. Otherwise it reads the difference once both trains are on the stretch. The needle is on the double line just when that's within 1.5 m/s before rounding, so a reading of 1.5 can be on it or off it.
- **From above.** Over the gauges, the trains are drawn at the gap that's shown. Level riders who have slapped hands in this ride, or will on this stretch, are joined by ♥ if they're friends and by │ if not. The others get ×.

Light a letter, and then leave the brake alone. Braking early drops you back further than braking late, and the brake bites hardest in a valley.

Seats have to be within 0.6 m of each other, and speeds within 1.5 m/s. Friends score 100, and any other pair 10.

## What's proved
- **A pair scores once.** No pair is on the chart twice, a tick never removes or changes a slap, and the score is the sum of the chart's pairs.
- **A pair scores just when it's in reach.** Each tick adds exactly the new pairs whose seats are within 0.6 m on one stretch, at speeds within 1.5 m/s. Working out a speed from a train's energy is only tested.
- **Braking never adds energy,** and a train gains energy only on a chain.
- **The stall warning is exact.** A coasting train that has no warning doesn't stall or get one before the next lift, unless it brakes. A train that has one keeps it, and never reaches a lift.
- **The needle doesn't deny a high five.** If the forecast says that friends will meet, its difference in speed is within 1.5 m/s. The column that's worked out for the needle is on the double line just when the difference is within 1.5 m/s. That the forecast comes true, that its difference is the smallest, and what's drawn from it are only tested.
- **The souvenir's mark for a pair** says that they met just when they're on the chart. Putting the marks in rows and columns is only tested.

## What's only tested
That every ride ends, that all six pairs of friends can meet on each coaster and none do without braking, the coasters' layouts, the rest of the forecast, the keys and everything that's drawn, including the warning. The gauges are compared with what then happens, on generated rides. Arithmetic and indexes that the compiler can't prove safe are checked at run time.

## The code
| In src/ | |
|-|-|
| track, train | Hills, energy, the brake and the stall warning |
| course, park | Twin tracks, and the three coasters |
| riders, reach, chart | Seats, who can touch, and the score |
| ride, forecast | One ride, and a copy of it that's run ahead |
| app, view, main | The state around a ride, the keys and the terminal |
| menu, scene, dashboard, souvenir, dots, palette | Drawing |
