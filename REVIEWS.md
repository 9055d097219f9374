# Reviews

## 2027-01-08, at 2f7e022

Two bugs, and three things for the owner to decide. A page case gives its dice as `LoadedDice` in playing.tests takes them, and starts with that file's `begin`. Points are in the hall's units.

### Bugs

**1. Clicking a traveler's name or face can peek at, or drag, their neighbor.**
- Input: Rush Hour with `seed: 5, bags: :shuffled(5)`, left alone for 54 seconds. Xavi stands at (665, 403) and Cleo at (679, 450). Click the word "Xavi" on the name plate, at (673, 424). Or click Cleo's face, at (679, 401). Nothing is drawn over either point.
- Right answer: the first reads Xavi's tag, and the second Cleo's. README.md says "Tap a traveler to read their tag", and the hint says whom to tap by name.
- What it did: the first spent a peek on Cleo ("Cleo has Juno's bag."), and the second on Xavi ("Xavi has Vera's bag."). Likewise Juno's red name read Dev's tag, and the top of Vera's head read Ivo's. In the released page, dragging from the name of someone with a neighbor 55 to 65 in front picked up the neighbor, three times out of three.
- How often: over 500 simulated Rush Hours, the middle of a name gave someone else 13% of the time, a tag 3% and a face 1%. That doesn't allow for what's drawn over them.

**2. Someone with their own bag can dither in hissing steam until it billows, with a clear way out.** This is rare.
- Input: in station.tests, `acted` with 60 seconds left and three parts. Ada is at (285, 435) with her own bag, and its tag is read. Bruno and Cleo stand at (363, 418) and (325, 504), with each other's. Set `clock` to 2s, when the vent at (270, 410) starts to hiss, and advance 4.1 seconds in steps of 20 ms or 16,667 µs.
- Right answer: she walks out, which takes under a second on open floor, and keeps her thread. Nobody is to her north or west. README.md says that she "walks out if it starts to hiss around them", and excepts only a bump in the last two seconds.
- What it did: with no bump at all, she ended within 30 of where she began and lost her thread. She no longer counted as reunited, and 15 seconds later she hadn't boarded.
- How often: in 4 of 20,000 random scenes with two people standing near, and 111 of 20,000 with four. It showed once in the 24,000 whole shifts below, 2.9 seconds after a bump. It was seen in the rules, and not on the page.

### For the owner to decide

- **A known loop hides a handover to a red name,** which is README.md's open question. On The Morning Papers with `seed: 1`, wait 20 seconds with the hint on, and peek at Otto. It offers Otto into Lola, who has 15 seconds. Peek at Rosa and Hana, and it names their loop instead, which has 35. It still did so when Lola had 6 left. Even a loop on which no bag can get home, with two minutes left, hides a handover with 5 seconds left. Should at least that kind give way?
- **A way round keeps its 20 of room, however much longer that makes it.** In Rush Hour with `seed: 53, bags: :shuffled(53)`, peek at Femi after 27.2 seconds with the hint on. It offers Femi into Wen, who's about 425 away and has 3 seconds. The way that it draws, and that the keys take, circles the hall: about 1,290, or nearly 7 seconds. A moment earlier there was a tight way of 444. Femi ran into Lola, and Wen's whistle blew. Of 59,000 ways between random pairs, 0.8% took over 3 seconds longer than a straight line. Should a much shorter way win?
- **On a phone that's held sideways, the hint's words are below the window,** at 844×390, 932×430 and 740×360, though the first shift teaches by them. At 667×375 and 320×568, "Hold door" loses its seconds and two destinations run together.

The exception that the owner has already settled, an apology before leaving the steam, costs a player who follows the hint about one reunited thread in every three to five Rush Hours.

### What else was tried, and held

- 24,000 simulated shifts, at 12 to 240 frames a second: left alone, following the hint, and with random nudges and held doors. None panicked, each ended within 7 seconds of its last whistle, and nobody took over 20 seconds to board.
- 39,000 ways round and drawn lines in Rush Hour crowds that were made to stand still. Each first met just whom the forecast named.
- The released page in Chromium: a whole Rush Hour by the hint (24 of 24, and kept after a reload), Caps Lock, a drag let go outside the picture, and a right click during a drag. With 21 travelers it ran at 56 frames a second, with or without the keys' marks, and at 13 to 18 with the processor slowed four times.
- In page tests: a worse score from a second tab, full storage, six runs of random steps, and pictures at several sizes.

## 2027-01-08, a second look, at d325070

This one looked at drawing, touch, the keys and what becomes of a route once it's given. It found three more bugs, and two things for the owner to decide. The first review's are all still open, since no code has changed. Cases are given as above, and `row_of_three` is in playing.tests: Wen stands at (848, 318), Edith at (460, 370) and Kofi at (90, 452).

### Bugs

**1. Dragging back along a route doesn't rub it out if the drag began on the traveler's head.**
- Input: The Milk Train with `row_of_three`. Press Wen's face, at (848, 269), and drag straight to (200, 405) in 20 moves. The white lane runs straight from (848, 318) to (200, 405). Drag back along the middle of that lane to (718, 335), in 16 moves, and let go.
- Right answer: Wen walks to (718, 335) and meets nobody, as happens if the press is on the coat, at (848, 296). README.md says "Drag back along it to rub it out", and the page's first tip says so too.
- What it did: the rubbing out stopped partway, and the rest of the drag was added as a return trip. The route was (848, 318), (455, 351), (459, 370), (718, 335). The forecast said "Edith is in the way", and Wen bumped Edith and swapped bags. The released page left a return trip three times out of three.
- How often: in Rush Hour crowds, after a straight drag of 250 or more and 70% of the way back, a return trip was left in 294 of 364 drags from the face, and 72 of those would bump someone who'd otherwise be missed. From the collar it was 225 of 389. From the middle of the coat or the feet it was none of 942.

**2. On a phone, a tap on much of a traveler's name plate, or on the top of their mark, counts as a tap on the floor.** Unlike the first review's bug 1, this needs no neighbor.
- Input: The Milk Train with `row_of_three`, on a touch screen of 390×750. Read all three tags, and tap Wen again. Kofi's mark shows scissors. Tap the end of the word "Kofi", at (125, 474), or the platform number on that plate, at (54, 474), or the scissors, at (90, 372), which is under 3 pixels above their middle.
- Right answer: Wen goes round Edith and bumps Kofi, as happens after a tap at (90, 430). README.md says "tap whom to bump. They go straight if that's clear, and otherwise round whoever is in the way", and the mark promised that bump.
- What it did: all three times, Wen went straight for that spot on the floor, and bumped Edith. In the released page, with nobody picked, a tap near the end of a name read no tag nine times out of nine, while the middle of the same name read it.
- How often: at that size about half of each name plate is affected, and 25 to 34% of the name itself.

**3. A walker can give up at a bend, with nobody near.** A player is very unlikely to meet this.
- Input: in station.tests, `acted` with 60 seconds left, Ada at (116, 200) and Bruno at (900, 260). Nudge Ada along `via([(135.0, 200.0)], :person(1))`, and advance in steps of 20 ms, as on a 50 Hz screen.
- Right answer: she bumps Bruno, whom the forecast named, as she does in steps of 16,667 µs. README.md promises that of any route.
- What it did: her route ended at (135, 200), with no bump.
- How often: in 31 of 6,000 routes whose first stretch was chosen to be a whole number of strides, and in none of them at 60 or 100 frames a second. It was seen in the rules, and not on the page.

### For the owner to decide

- **Someone who's sent after a traveler keeps going once that traveler has left on their train.** With `acted` and 1 second left, put Ada at (880, 560) for platform 4, and Bruno at (360, 260), with each other's bags, both read. Put Cleo at (440, 215) and Dev at (100, 560), for platform 4, with each other's. Take the hint's way, which is clear. Bruno has gone at 1.44 seconds, and at 2.76 Ada, who's now heading for his doorway, bumps Cleo and joins the two loops. For a player who follows the hint every 2.5 seconds, a chase after someone who was running or gone hit a bystander 111 times in 500 Rush Hours, and in 45 of those they had gone. Should a route end at its target's whistle, as it does at its walker's?
- **While one finger rests on the picture, another's taps do nothing.** At 390×750, with a finger held on the back wall, a tap on a traveler read no tag, and the same tap worked once it was lifted. A thumb that holds the phone could do that. Should a finger that's on nobody be ignored?

### What else was tried, and held

- The released page by keys alone: starting, pausing seven times over with Escape, starting over, leaving, and playing again from the montage. A French layout's digits and full stop work, and so does the number pad. With a Russian layout, typing an initial does nothing.
- The released page by pointer: 25 touch drags through a moving Rush Hour, a drag with all of the page's text selected, a resize during a drag, double clicks on the tickets, and a click behind the pause menu. A scribble of 900 moves among 16 travelers kept 60 frames a second.
- 2,600 random presses, drags and keys in the released page. There was no error, and everyone always had one suitcase and one tag. With storage refused, the game plays and says that it couldn't save.
- 1,500 simulated Rush Hours, following the hint at three speeds. No two people in sight were ever found nearer than 40. In 8,000 bumps that reunited a pair within 5 seconds of their whistle, on an empty floor, the run for the train never undid it.
- About 5,400 drags from a traveler through the bends of a way round. All but 1% were forecast to reach their target.
