# Reviews

## 2027-01-08, of commit 9e865e5

### What I tried

- Three hours of random play on the full beach, with adopting, letting go, shooing, dropping and 305 shells handed over, checking the proved rules after each step. No shell was lost or shared, no line was out of order, no move was to a worse fit, no crab was stuck or off the sand, and nothing panicked. Two more hours raised crabs by following "Try".
- On the page: Give in a pause, by keyboard, twice, with each size, and after losing the GPU. The panels kept apart in 23 windows, with three adopted and a full list of gifts.
- Taps in Chromium's touch emulation, in real time and not on the test clock. I had no real touch screen or GPU, and didn't listen to the sound.
- Four slips, planted in a copy to see what the claims permit. All passed `stet prove`, so README.md now says less of each: a hold that picks a second crab when its finger trembles, a handing over that restarts the other shells' minutes and moves them, one that panics for a crab in line, and a small rival that keeps a crab out when a big one is also in line.

### Bugs

**1. On a touch screen, the tap that adopts a crab can also press Give or Let go on its new card.**

- **Input:** a fresh page, on a touch screen of 375 by 740, paused at once. Choose Tiny, press Adopt, and tap (60, 548) once, for 60 ms.
- **Right answer:** "Pebble, 18 mm crab in a shell of 14 mm: cramped, and house hunting", with no story, Gifts 1 and Moves 0. README.md says that adopting never changes a shell, and the ticket that "until I press Give, the beach plays as now".
- **What it did:** "Pebble, 18 mm crab in a shell of 20 mm: comfortable", with the story "14 to 20 mm, by your 20 mm shell", Gifts 2 and Moves 1. That can't be undone. In a longer run, one tap at (235, 545) adopted a crab and let it go again, so it seemed to do nothing.
- **How often:** it depends on timing, and a slower device makes it likelier. I served the page with `stet run`, and sent the touch by DevTools' `Input.dispatchTouchEvent`. It happened in 3 of 10 tries at about 40 frames a second, with the pixel ratio at 0.1 so that the software GPU kept up. With the draw calls stubbed out, it happened in 13 of 20 with the CPU slowed four times, and in 1 of 60 at full speed.

### For the owner to decide

1. **Should Give take a shell that's too large?** The ticket says that the crab "moves in at once", but SPEC.md allows only a better fit, so Give refuses anything over 7 mm larger. On a fresh beach, 822 of the 1,673 cramped crabs can't be handed any of the five sizes, though their cards offer Give. For 1,000 of them, the size that "Try" names is refused. Give never works for two moves in a row, since the tray's sizes are 10 mm apart.
2. **Should Let go ask first, or have an undo?** One press forgets a story for good. At 568 by 320, Let go moves under the right-hand 9 pixels of "Give Medium" once that's pressed. Two taps at (219, 132), half a second apart, gave the ticket's first crab its shell and then let it go. Quicker double taps didn't.
3. **Should a double tap on Let go drop a shell?** The card goes after the first tap, so the second lands on the sand, and Gifts goes up by one.
4. **Should a tap reach as far as a hold?** On a fresh 375 by 740 page, a hold at (265, 353) says "number 11 in line. Tap to shoo it". A tap on that same pixel drops a shell, and the crab stays.
5. **Is scrolling to Give acceptable on larger sideways phones?** README.md admits it for 568 by 320. With three adopted, the card also cuts off 10 of the button's 26 pixels at 844 by 340, and all of it at 761 by 320.

## 2027-01-08, second review, of commit c6476d7

### What I tried

I looked where the first review didn't. The page was in Chromium, with a software GPU and emulated touch, so I had no real phone either.

- Twelve hours of just watching. The gull's 600 gifts each housed five crabs or more, it stopped at 3,000 crabs, and no crab was off the sand at any hourly check.
- 1,550 random clicks, keys, touches and resizes on the page, over 3,358 moves. Nothing threw an error, and each open card had an unbroken story, and Give exactly while its crab was cramped.
- Awkward input: a drag that ends on a panel, other mouse buttons, the help opened in mid-press, huge wheel turns, three fingers, a pinch from a single pixel, fingers on panels, and windows from 1 by 1 to 5,000 wide.
- The panels kept apart in 177 windows, with touch and without. The totals fit a 320-pixel window past 1,000 moves, refusals don't push out the Show notice, and dark mode is readable.
- The opening rush starts 12 rising notes for its 12 moves. I logged them, and didn't listen.

### Bugs

Both are small, and the first review's bug is worse than either.

**1. Two fingers drop a shell or shoo a crab, if one of them is on a panel.**

- **Input:** a fresh page, on a touch screen of 375 by 740, paused at once. Put one finger on the sand at (280, 520), and a second on the tray at (250, 690). Lift both within half a second.
- **Right answer:** nothing happens, as when both are on the sand. README.md says that "two fingers never tap", and counts a finger on a panel as joining a hold.
- **What it did:** it dropped a 50 mm shell, and Gifts went to 2. With the first finger at (147, 317), it shooed that crab, leaving 10 in line. The second finger can be on the list of gifts instead, or come down first, or slide away as in a quick pinch. The drop also happens on the test clock, with `finger_down(…, finger: 2)`.

**2. The tap that drops a shell can also pick a gift in the list.** This looks like the first review's bug, but needs no adopting, so try it with that fix.

- **Input:** a fresh page, on a touch screen of 740 by 360, paused at once. Tap the sand just under the list of gifts, at (600, 125), once, for 50 ms.
- **Right answer:** one shell drops, and no gift is picked, since no row was there to press.
- **What it did:** the shell dropped, and the list grew under the finger. "The gull's 54 mm shell" was then picked, which turns the view to it and makes the new gift's thread faint.
- **How often:** in real time, 2 of 10 tries at full speed, and 11 of 20 with the CPU slowed four times. The draw calls were stubbed out.

### For the owner to decide

1. **Should a followed crab be able to hide behind its own card?** README.md admits it for a crab "close to the edge". On a fresh 375 by 740 page, that's 356 of the 2,400 crabs, which would be behind the card or the tray until you zoom in.
2. **With Adopt on, should a click adopt the crab that the caption names?** On a fresh, paused 1280 by 760 page, the mouse at (1266, 598) says "59 mm crab in a shell of 55 mm", and a click there adopts one of 13 mm. The two disagree on about 4% of the pixels that have a caption. The ticket did ask that Adopt pick as a hold does.
3. **Should a pinch on a panel enlarge the whole page?** On the tray, the card or the list it does, and pushes other panels off the screen. A pinch on the sand doesn't undo that, and only another on a panel does.
4. **Should the panels keep apart with larger text?** With the browser's text at 20 pixels in place of 16, the tray overlaps a whole zoom button at 800 by 600. At 24, on a 375 by 740 touch screen, the switches and the zoom buttons overlap, and the card is 24 pixels tall.
