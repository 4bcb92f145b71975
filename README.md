# The Shell Exchange

A beach of 2,400 hermit crabs, most of whom have outgrown their shells. Drop an empty one, and they come to inspect it and line up behind it by size. When a big enough crab arrives, everyone moves up in a rush, and a hatchling gets the last shell. Each move ties a knot in that gift's colored thread, and each crab that moved trails a strand of it away across the sand.

It's written in Stet, and needs a browser that has WebGPU.

    stet run      # serves it at http://127.0.0.1:8080
    stet prove    # proves the rules
    stet test     # runs the tests, some of them in Chromium
    stet build && slow/real_time.py    # taps the page in real time, for a few minutes

## What you can do

- Pick one of five sizes, and tap the sand to drop a shell. A larger shell draws a longer line.
- Point at a crab, or hold a finger on it, to see how its shell fits. Tap one that's waiting to shoo it, and the line closes up.
- Press Adopt and tap a crab, to raise it from shell to shell. You can have three, and each has a card that tells its story.
- While an adopted crab is cramped, press Give on its card to hand it a shell that fits. The button is there if one of the five sizes does.
- Pick a gift in the list to make its thread stand out, with a circle as far out as it reached.
- Drag to look around, and scroll or pinch to zoom.
- Or use the keys. With the beach focused, the arrows move a sight that points as the mouse does, in small steps with Shift. + and - zoom, and Enter taps.
- Pause, fast forward, or turn on a note for each move. `?` lists the keys.
- Or just watch. A gull brings a shell when the beach is quiet. A day lasts five minutes, and the threads glow at night.

## The rules

These are **proved** of who lives where and who waits where (site/src/rules). They hold for adopted crabs too.

- **A shell holds at most one crab,** and a shell that's on offer holds none.
- **No shell vanishes during a swap,** and none appears. The crab's shell and the empty one change places.
- **A crab trades only for a shell that fits it better,** which means one that's nearer to its own size. When a swap is asked for, it happens exactly if that's true of the crab at the front of the line. Nothing else changes a crab's shell.
- **Every line is ordered from largest to smallest.** When a crab joins, leaves or moves up, the others in its line stay, in the same order, and no other line or crab changes.
- A crab counts as waiting exactly when it's in a line, and none is in two.
- No crab's shell is more than 4 mm too small or too large.
- A hatchling gets the empty shell that it asks for exactly if that's within 4 mm of its size and has no line.

These are **proved** of each tap, each handing over and each step of time (site/src/world/world.stet):

- **Every shell is accounted for.** One that was there is still there, or has sunk. At most one appears, and it's counted as a gift.
- **Each crab that moved has a larger shell that fits it better** than its old one would. No crab vanishes or shrinks.
- A tap that drops or shoos changes no crab's shell and sinks none. It can only add a shell of the size that was asked for. If it's for a crab, it drops nothing and leaves that crab in no line. Which crab it's for is only tested.
- **A shell sinks only once it has been counted as empty for over a minute.** The count starts again at each swap.

These are **proved** of adopted crabs (site/src/world/crowd.stet):

- **A story has exactly the moves that its crab has made since it was adopted, in order.** Each line has the two shells' sizes, and belongs to the gift whose empty shell the crab took. The size, color and giver that it shows for that gift are only tested.
- **Adopting or letting go changes no shell, line or crab's place,** and no other adopted crab. Neither happens just by time passing.
- A crab that you ask for is adopted exactly if it isn't yet and a name is free. No two share a name.

These are **proved** of handing a crab a shell (site/src/world/beach.stet):

- **It makes exactly one gift of yours, one move and one line of that crab's story, or else changes nothing.**
- **The shell is new to the beach, and goes straight onto your crab's back,** so no other crab can have it first. Your crab is then in no line.
- Every other crab keeps its shell and its story, and stays in any line. The other empty shells stay too, but it isn't proved that they keep their places and their time.
- The old shell is then the same gift's empty shell, and its minute starts from zero.
- It's refused only if the crab isn't adopted or isn't cramped, the shell isn't 1 to 7 mm larger than its own, or no room was found for the old one. Otherwise the crab moves, which is checked on every call. Finding the room is only tested.
- **A card offers a size exactly if its crab is cramped and that size is 1 to 7 mm larger than its shell** (site/src/card.stet). That the button names and hands over that size is only tested.

Of the gestures (site/src/gesture.stet), it's **proved** that **a finger that has been down for half a second isn't taken for a tap** when it lifts, so long as no other has come down since.

### Where the proofs stop

The proofs don't rule out a panic. A few things are **checked at run time**, and would panic if they were false, such as that a crab's id is in range, and that a new beach starts with no empty shells. The rest is **only tested**:

- **That the page asks for just what you pressed, once, and shows the result.** So the proofs cover adopting a crab, but not all that the same tap may set off. That includes all that's under Presses, below. presses.tests changes the cards and the list under a finger, presses Give twice in five windows, and puts a second finger on each kind of panel. slow/real_time.py taps in real time on a slowed processor.
- **That anything happens at all:** which crabs come, when a swap or a hatchling is asked for, that an unwanted shell does sink, and that a tap drops a shell or shoos a crab. One part is proved: a cramped crab that a shell fits, with 3 mm or more to gain, is judged to deserve a place if all the others there are too small for it. That it then comes, gets that place and takes the shell is tested by world/beach.tests, among generated crabs and shooings.
- **That a shell's minute is a minute of beach time.** world/world.tests counts the shells and judges each move after every frame and tap, and times each burial by a separate clock. Nothing proves that the page keeps the same beach from frame to frame, but the page tests compare it with a twin.
- **The order on the sand,** since what's proved is the order of a line's list, and not where its crabs stand. world/gathering.tests goes from the shell to the nearest crab, and on to the next nearest, and expects each to be smaller. It tries full lines in the corners, along the sea and around each rock, and up to 16 gifts at once. A line is read only when all its crabs are in place, and none may take 15 seconds to get there. No two crabs that are in place may be piled up, even from different lines. Crabs that are walking do cross lines.
- **The rest of an adopted crab's life:** which name it gets, its growth, its shyness and its patience, its tag, circle and card, and the view that follows it. world/gathering.tests compares who stays in a line with a plain model of the three rules, and world/world.tests has an onlooker write each story from the shells that it sees.
- **The rest of handing over:** which reason is given for a refusal, that a crab on its way turns back, its showing off, the gift's color and thread, Best chain, and the button. world/world.tests hands shells over among generated plays.
- **The rest of a hold:** which crab it picks, that it keeps to that crab, when its caption comes and goes, and that the page shoos or drops only for a tap.
- **That a hidden shell is announced,** which panels.tests tries on both sides of each panel's edge in three windows, and that the panels keep apart.
- That crabs and empty shells keep to the sand, the threads, the gull, the ledger's figures, and the picture.

The page tests run the shaders on a software GPU, and look for the sea, sand, rocks, crabs, shells, a shadow, a line, a leap, a thread, the gull, an adopted crab's circle, weed, a starfish, a sand dollar and grass. No test listens to the sound, and the page hasn't been tried on a real GPU or a real touch screen.

## Presses

- **One tap does one thing, to what was there when the finger came down.** A tap on the beach never presses anything on a panel. A button is pressed only if the finger came down on it, and it's still there at the lift.
- With Adopt off, a finger's tap shoos the crab that a hold there would pick, if that crab is in a line. Otherwise it does as a mouse, a pen or Enter does, which is to shoo a waiting crab that it's right on, or else drop a shell.
- A finger shoos or adopts the crab that it came down on, even if that has walked on. If the crab to shoo has left its line by the lift, nothing happens. A shell is aimed at where the finger lifts.
- **Two fingers never tap.** One that was ever down together with another doesn't drop, shoo, adopt or press a button, wherever the other was and whichever came first.
- **Two taps or clicks on one spot of Give, up to a second apart, give one shell and never let the crab go.** For 1.2 seconds after Give is pressed, a press within 10 pixels of that spot does nothing to whatever has taken Give's place.

## Adopted crabs

- With Adopt on, the next tap on a crab adopts it, even in a pause, and turns Adopt off. It picks as a hold does. A tap that finds no crab, or an adopted one, does nothing. Choosing a shell turns Adopt off too, and it's disabled while you have three.
- Each gets the first free name of Pebble, Kelp and Winkle, which it wears on a tag, and which begins its caption.
- Adopting a crab, or picking its name, opens its card, and the view follows it until you drag, use an arrow key, pick a gift or press Show. Picking the name again closes the card.
- **Its story has exactly the moves that it has made since it was adopted,** oldest first, each with its gift. Stories outlast threads. It's fully grown once its shell is 58 mm or more.
- While it's cramped and not in line, its card suggests the smallest choice that's at least 3 mm larger than its shell.
- It grows a millimeter for each 5 seconds of beach time in which it has room, to the same limits as any crab.
- It heeds only empty shells within 30 cm, which a circle shows while it's cramped. When it's strolling and cramped, it goes at once to the nearest of those where it could get a place in line, unless a rush is under way there. One that was on its way or in line when it was adopted carries on.
- It never gives up waiting, but a shoo or a sinking shell sends it away.
- Let go makes it an ordinary crab, frees its name and forgets its story. **Adopting or letting go never changes a shell or a line, and never drops or shoos.**

Where the ticket was silent:

- A shell counts once it has landed, and until it starts to sink. Whether the crab could get a place goes by those in line, and not those on their way. If the nearest shell has a rush, it goes to the next nearest.
- A pinch counts as zooming, even if both fingers slide, and so do the first 22 pixels of the finger that's left.
- While Adopt is on, a caption leaves out the hint about shooing, since a tap wouldn't shoo. A hold still only captions.
- Adopt is in the panel that has the names. Each name says "cramped" or "content". Tags that would overlap are stacked.
- A crab of 62 mm in a shell of 58 is both fully grown and cramped. No choice is 3 mm larger, so none is suggested, but it can be handed a Huge one.
- The view follows a crab as near to the middle as the beach's edge allows, so one that's close to the edge can be behind a panel until you zoom in. On an upright phone the card is below the middle, which leaves the sand by the sea in view.
- The panels keep apart in windows from 320 by 568 upright, and from 568 by 320 sideways. In one that's over 760 pixels wide and up to 480 tall, the title loses its two sentences while any crab is adopted.

## Handing a crab a shell

- While an adopted crab is cramped, its card has a Give button if one of the five sizes is 1 to 7 mm larger than its shell, and otherwise has none. **A card offers only a shell that its crab would take.** Give names that size, whatever is chosen in the tray, and leaves that choice alone. Pressing it has the crab move into a new shell of that size at once, even in a pause, and even to gain less than 3 mm. It leaves any line that it was in or on its way to, and then shows off and grows as after any move.
- The shell is a gift of yours like any other, and the crab's move is its first.
- The old shell lies empty nearby, where there's room for a line. It carries the same gift on, has a full minute before it sinks, and gets the usual notice if it's out of view.
- **A press makes exactly one gift, one move and one line of the story, or else changes nothing** and says why. With 16 empty shells, or no room for a line, that's a refused drop's notice.
- **No other crab gets a shell that you hand to yours before yours has lived in it.**

Where the ticket was silent:

- A crab still trades only for a shell that fits it better, which for a cramped one is 1 to 7 mm larger than its own. So the shell that "Try" suggests can't always be handed over, since that may be one to line up behind.
- A press hands over only the size that it named. It's refused if the crab has moved or been let go by the next frame, so a double press gives one shell.
- Give comes before the card's remark, so it stays put as that comes and goes.
- The crab changes shells where it stands, with no leap, and its thread starts there. The old shell doesn't fall, and lies beside the crab and not under it. If the crab was still trailing another gift's strand, it lets go of that.

## Where the brief was silent

- A crab hunts for a shell once it's 4 mm larger than its own, and stops growing until it has moved. It won't trouble to move for less than 3 mm more room.
- Of two crabs less than 3 mm apart, only one waits in a line. If only one is big enough for the shell, that one stays. Otherwise an adopted crab stays and an ordinary one leaves, and otherwise the first to come stays. A newcomer with two such rivals joins only if it beats both, and otherwise neither leaves.
- A rush stops at a gap in its line, and goes on when a big enough crab comes. After 12 seconds with no taker, ordinary crabs start to give up, at random.
- A shell that nobody takes for a minute sinks into the sand, and its line is sent home, so no line waits for ever. That's the only way that a shell leaves the beach.
- There can be 16 empty shells at once. One that's aimed at the sea, a rock or another empty shell lands on sand nearby.
- Lines never cross, since their order couldn't then be read, even though that moves a shell from the tap. Each empty shell keeps a strip of sand for the longest line that it could draw, and a new one lands where there's room for its own. With a few gifts that's usually where it was aimed, but the last of 16 huge ones in a corner can land 2 m away. If no room is found within 2.5 m, the drop is refused.
- **Every shell that the player drops lands in view, or a notice offers to show it.** It's out of view if its middle is outside the window, or in the rectangle of the title, the list of gifts, the panel that has Adopt and the card, the tray, the switches or a zoom button, as they are once the gift is listed. Captions and notices don't count, since they soon go. There's one notice at a time, for the latest such shell, and none for the gull's.
- Show brings the shell as near to the middle of the window as the beach's edge allows, and doesn't zoom. So a shell that's close to the edge can still be behind a panel, as within about 100 pixels of the far side, where the tray is. Zooming in and dragging uncovers it.
- One finger that's kept still for half a second from when it comes down is a hold. That's real time, even in a pause or fast forward. **A hold never shoos a crab or drops a shell.** A mouse or a pen never holds, and nor does a finger that has dragged or pinched.
- A hold picks the crab whose middle is nearest, within 22 pixels, or else the one that a mouse would point at. Its caption keeps up with that crab until the finger lifts, drags, is interrupted, or is joined by another, even on a panel.
- Hatchlings and the gull stop coming at 3,000 crabs.
- The list of gifts says whether each was yours or the gull's. The opening shell is the gull's.
- A thread lasts about three minutes, or less if there are more than 20. There are eight colors, used in turn, so two threads can match.
- Nothing is saved, so a reload starts a new beach.
- The switches and the zoom buttons are along the bottom edge, beside the tray, on a sideways phone too. They're above the tray in a window that's under 560 pixels wide, or up to 760 wide and over 480 tall.
- While the browser has no GPU, the beach stands still and ignores taps, Give and Let go.

## Limits

- Let go doesn't ask first. A tap after its card has gone is a tap on the sand, so a double tap on Let go can drop a shell.
- At 568 by 320, a second tap that strays more than 10 pixels from the first on Give can reach Let go.
- Adopt picks as a hold does, even with a mouse, so a click can adopt a different crab from the one that's captioned.
- A followed crab can be behind a panel, even its own card, until you zoom in.
- In a low window, such as 568 by 320 or 844 by 340, the card may have to be scrolled to reach Give or Let go.
- A pinch on a panel enlarges the whole page, and only another pinch on a panel undoes that.
- Larger text in the browser's settings can make the panels overlap.

## The code

In site/src, rules/ has what's proved, world/ moves everything on the CPU, and draw/ has the shaders. Start with world/gathering.stet, which is what goes on around one empty shell. stage.stet runs each frame, card.stet words an adopted crab's card, presses.stet stops the clicks that weren't meant, and gesture.stet adds the hold, which extra/gestures doesn't have. There are no images, since each shape is cut out of a quad by its shader.

The page uses Stet's look, icons, dialog, toasts, tooltips, shortcuts and gestures, and the rules and buttons of extra/zoomable. It leaves out the `Zoomable` frame, which enlarges markup, because the canvas has to be drawn afresh at each scale to stay sharp. The list of gifts is five buttons, with no columns to sort, so it isn't an extra/data_table, and nor is a story. The names aren't widgets/tabs, which always has one selected, since picking a name again closes its card. A tag isn't a widgets/floating panel, which would stay in the window and over the panels when its crab doesn't.
