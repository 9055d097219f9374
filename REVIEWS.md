# Reviews

## 2027-01-08, at 2f7e022

Two bugs, and three things for the owner to decide. A page case gives its dice as `LoadedDice` in playing.tests takes them, and starts with that file's `begin`. Points are in the hall's units.

### Bugs

**1. Clicking a traveler's name or face can peek at, or drag, their neighbor.**
- Input: Rush Hour with `seed: 5, bags: :shuffled(5)`, left alone for 54 seconds. Xavi stands at (665, 403) and Cleo at (679, 450). Click the word "Xavi" on the name plate, at (673, 424). Or click Cleo's face, at (679, 401). Nothing is drawn over either point.
- Right answer: the first reads Xavi's tag, and the second Cleo's. README.md says "Tap a traveler to read their tag", and the hint says whom to tap by name.
- What it did: the first spent a peek on Cleo ("Cleo has Juno's bag."), and the second on Xavi ("Xavi has Vera's bag."). Likewise Juno's red name read Dev's tag, and the top of Vera's head read Ivo's. In the released page, dragging from the name of someone with a neighbor 55 to 65 in front picked up the neighbor, three times out of three.
- How often: over 500 simulated Rush Hours, the middle of a name gave someone else 13% of the time, a tag 3% and a face 1%. That doesn't allow for what's drawn over them.

**2. Someone with their own bag can dither in hissing steam until it billows, with a clear way out.** This is rare.
- Input: in station.tests, `acted` with 60 seconds left and three parts. Ada is at (285, 435) with her own bag, and its tag is read. Bruno and Cleo stand at (363, 418) and (325, 504), with each other's. Set `clock` to 2s, when the vent at (270, 410) starts to hiss, and advance 4.1 seconds in steps of 20 ms or 16,667 µs.
- Right answer: she walks out, which takes under a second on open floor, and keeps her thread. Nobody is to her north or west. README.md says that she "walks out if it starts to hiss around them", and excepts only a bump in the last two seconds.
- What it did: with no bump at all, she ended within 30 of where she began and lost her thread. She no longer counted as reunited, and 15 seconds later she hadn't boarded.
- How often: in 4 of 20,000 random scenes with two people standing near, and 111 of 20,000 with four. It showed once in the 24,000 whole shifts below, 2.9 seconds after a bump. It was seen in the rules, and not on the page.

### For the owner to decide

- **A known loop hides a handover to a red name,** which is README.md's open question. On The Morning Papers with `seed: 1`, wait 20 seconds with the hint on, and peek at Otto. It offers Otto into Lola, who has 15 seconds. Peek at Rosa and Hana, and it names their loop instead, which has 35. It still did so when Lola had 6 left. Even a loop on which no bag can get home, with two minutes left, hides a handover with 5 seconds left. Should at least that kind give way?
- **A way round keeps its 20 of room, however much longer that makes it.** In Rush Hour with `seed: 53, bags: :shuffled(53)`, peek at Femi after 27.2 seconds with the hint on. It offers Femi into Wen, who's about 425 away and has 3 seconds. The way that it draws, and that the keys take, circles the hall: about 1,290, or nearly 7 seconds. A moment earlier there was a tight way of 444. Femi ran into Lola, and Wen's whistle blew. Of 59,000 ways between random pairs, 0.8% took over 3 seconds longer than a straight line. Should a much shorter way win?
- **On a phone that's held sideways, the hint's words are below the window,** at 844×390, 932×430 and 740×360, though the first shift teaches by them. At 667×375 and 320×568, "Hold door" loses its seconds and two destinations run together.

The exception that the owner has already settled, an apology before leaving the steam, costs a player who follows the hint about one reunited thread in every three to five Rush Hours.

### What else was tried, and held

- 24,000 simulated shifts, at 12 to 240 frames a second: left alone, following the hint, and with random nudges and held doors. None panicked, each ended within 7 seconds of its last whistle, and nobody took over 20 seconds to board.
- 39,000 ways round and drawn lines in Rush Hour crowds that were made to stand still. Each first met just whom the forecast named.
- The released page in Chromium: a whole Rush Hour by the hint (24 of 24, and kept after a reload), Caps Lock, a drag let go outside the picture, and a right click during a drag. With 21 travelers it ran at 56 frames a second, with or without the keys' marks, and at 13 to 18 with the processor slowed four times.
- In page tests: a worse score from a second tab, full storage, six runs of random steps, and pictures at several sizes.
