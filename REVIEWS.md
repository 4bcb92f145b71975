# Reviews

## 2027-01-08, of commit 9e865e5

### What I tried

- Three hours of random play on the full beach, with adopting, letting go, shooing, dropping and 305 shells handed over, checking the proved rules after each step. No shell was lost or shared, no line was out of order, no move was to a worse fit, no crab was stuck or off the sand, and nothing panicked. Two more hours raised crabs by following "Try".
- On the page: Give in a pause, by keyboard, twice, with each size, and after losing the GPU. The panels kept apart in 23 windows, with three adopted and a full list of gifts.
- Taps in Chromium's touch emulation, in real time and not on the test clock. I had no real touch screen or GPU, and didn't listen to the sound.
- Four slips, planted in a copy to see what the claims permit. All passed `stet prove`, so README.md now says less of each: a hold that picks a second crab when its finger trembles, a handing over that restarts the other shells' minutes and moves them, one that panics for a crab in line, and a small rival that keeps a crab out when a big one is also in line.

### Bugs

**1. On a touch screen, the tap that adopts a crab can also press Give or Let go on its new card.**

- **Input:** a fresh page, on a touch screen of 375 by 740, paused at once. Choose Tiny, press Adopt, and tap (60, 548) once, for 60 ms.
- **Right answer:** "Pebble, 18 mm crab in a shell of 14 mm: cramped, and house hunting", with no story, Gifts 1 and Moves 0. README.md says that adopting never changes a shell, and the ticket that "until I press Give, the beach plays as now".
- **What it did:** "Pebble, 18 mm crab in a shell of 20 mm: comfortable", with the story "14 to 20 mm, by your 20 mm shell", Gifts 2 and Moves 1. That can't be undone. In a longer run, one tap at (235, 545) adopted a crab and let it go again, so it seemed to do nothing.
- **How often:** it depends on timing, and a slower device makes it likelier. I served the page with `stet run`, and sent the touch by DevTools' `Input.dispatchTouchEvent`. It happened in 3 of 10 tries at about 40 frames a second, with the pixel ratio at 0.1 so that the software GPU kept up. With the draw calls stubbed out, it happened in 13 of 20 with the CPU slowed four times, and in 1 of 60 at full speed.

### For the owner to decide

1. **Should Give take a shell that's too large?** The ticket says that the crab "moves in at once", but SPEC.md allows only a better fit, so Give refuses anything over 7 mm larger. On a fresh beach, 822 of the 1,673 cramped crabs can't be handed any of the five sizes, though their cards offer Give. For 1,000 of them, the size that "Try" names is refused. Give never works for two moves in a row, since the tray's sizes are 10 mm apart.
2. **Should Let go ask first, or have an undo?** One press forgets a story for good. At 568 by 320, Let go moves under the right-hand 9 pixels of "Give Medium" once that's pressed. Two taps at (219, 132), half a second apart, gave the ticket's first crab its shell and then let it go. Quicker double taps didn't.
3. **Should a double tap on Let go drop a shell?** The card goes after the first tap, so the second lands on the sand, and Gifts goes up by one.
4. **Should a tap reach as far as a hold?** On a fresh 375 by 740 page, a hold at (265, 353) says "number 11 in line. Tap to shoo it". A tap on that same pixel drops a shell, and the crab stays.
5. **Is scrolling to Give acceptable on larger sideways phones?** README.md admits it for 568 by 320. With three adopted, the card also cuts off 10 of the button's 26 pixels at 844 by 340, and all of it at 761 by 320.
