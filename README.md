# The Shell Exchange

The Shell Exchange is a beach to play with in a browser, which shows how one gift can help many. It has 2,400 hermit crabs, most of whom have outgrown their shells. Drop an empty one, and they line up behind it by size. When a big enough crab arrives, everyone moves up in a rush, and a hatchling gets the last shell. A colored thread shows how far the gift has traveled.

## See a first cascade

The program is written in Stet, and needs a browser that has WebGPU. Start it from this folder:

    stet run

1. Open http://127.0.0.1:8080. Crabs are already lining up at a pink ring, around a shell that a gull has left.
2. Wait for ten or twenty seconds. They all move up, and the list at the top right counts the crabs that "The gull's 54 mm shell" has housed.
3. Click the sand to drop a shell of your own, and a new line forms. Press `?` for the help and the keys.

You can also run a cascade with no browser. This drops a 30 mm shell among four cramped crabs, and lists their shells 15 seconds later:

    stet eval site/src/world/helpers.tests 'var beach = drop_among([10, 15, 20, 25], 30); beach.advance(15); homes_of(beach)'

Its answer is `[15, 20, 25, 30, 10]`. Each crab has moved up, and a hatchling has the smallest shell.

These commands check the program:

    stet prove                         # proves the claims, in about a minute
    stet test                          # runs the tests, many in Chromium, in about 15 minutes
    stet build && slow/real_time.py    # taps the page in real time, for a few minutes

## What is proved, and what is only tested

The brief's rules are proved. A shell holds at most one crab, no shell vanishes in a swap, a crab trades only for a better fit, and every line stays in order. So are the main rules of stories and of Give. Each subject below lists its proved rules first, and **every other rule is only tested.**

The proofs stop in these places:

- They don't rule out a panic. A few things are checked at run time, such as that a crab's id is in range, and that a new beach starts with no empty shells.
- They don't say that anything happens. It's only tested which crabs come, when a swap or a hatchling is asked for, that an unwanted shell does sink, and that a tap does drop or shoo.
- It's only tested that the page asks for just what you pressed, once, that it keeps the same beach from frame to frame, and that it shows the result. The page tests compare it with a twin of its world.
- They cover the order of a line's list, and not where its crabs stand. An onlooker in the tests reads each line off the sand, in the corners, along the sea, around each rock, and with up to 16 gifts at once.
- They count a shell's minute by its own timer. The tests time each burial by a separate clock, count the shells after every frame and tap, and write each story again from the shells that they see.

The picture is tested on a software GPU. No test listens to the sound, and the page hasn't been tried on a real GPU or a real touch screen.

## The rules

### Shells and crabs

These are proved, of adopted crabs too:

- A shell holds at most one crab, and one that's on offer holds none.
- In a swap, the crab's shell and the empty one change places, so none vanishes or appears. Nothing else changes a crab's shell.
- A crab trades only for a larger shell that fits it better, which means one that's nearer to its own size. A swap that's asked for happens exactly if the shell fits the front crab better.
- No crab's shell is more than 4 mm too small or too large, and no crab vanishes or shrinks.
- After each tap, Give or step of time, every shell is still there or has sunk. At most one has appeared, and it's counted as a gift.
- A shell sinks only once it has been counted as empty for over a minute. The count starts again at each swap.
- A hatchling gets the empty shell that it asks for exactly if that's within 4 mm of its size and has no line.

These are only tested:

- A crab is cramped once it's 4 mm larger than its shell. It then hunts for another, and stops growing until it has moved. It won't trouble to move for less than 3 mm more room.
- A shell that nobody takes for a minute of beach time sinks, and its line is sent home, so no line waits for ever.
- Crabs and empty shells keep to the sand.
- A gull brings a shell when the beach is quiet. Hatchlings and the gull stop coming at 3,000 crabs.

### Lines

These are proved:

- Every line is ordered from largest to smallest. When a crab joins, leaves or moves up, the others in its line stay, in the same order, and no other line or crab changes.
- A crab counts as waiting exactly when it's in a line, and none is in two.
- A cramped crab that a shell fits, with 3 mm or more to gain, is judged to deserve a place if all the others there are too small for it.

These are only tested:

- Of two crabs less than 3 mm apart, only one waits in a line. If only one is big enough for the shell, that one stays. Otherwise an adopted crab stays and an ordinary one leaves, and otherwise the first to come stays. A newcomer with two such rivals joins only if it beats both, and otherwise neither leaves.
- A rush stops at a gap in its line, and goes on when a big enough crab comes. After 12 seconds with no taker, ordinary crabs start to give up, at random.
- A crab reaches its place in under 15 seconds, and a line closes up when one leaves. Lines never cross, and no two crabs that are in place are piled up, though walking crabs do cross lines.

### Dropping and shooing

It's proved that a drop or a shoo changes no crab's shell and sinks none. A drop can only add a shell of the size that was asked for. A shoo adds none, and leaves its crab in no line.

These are only tested:

- The tray has five sizes, and a larger shell draws a longer line.
- A shell that's aimed at the sea, a rock or another empty shell lands on sand nearby. Each empty shell keeps a strip of sand for the longest line that it could draw, and a new one lands where there's room for its own. That's usually where it was aimed, but the last of 16 huge ones in a corner can land 2 m away.
- A drop is refused with a notice if there are 16 empty shells already, or if no room is found within 2.5 m.
- Every shell that you drop lands in view, or a notice offers to show it. It's out of view if its middle is outside the window, or in the rectangle of the title, the list of gifts, the panel that has Adopt, the card, the tray, the switches or a zoom button, as they are once the gift is listed. Captions and notices don't count, since they soon go.
- There's one such notice at a time, for the latest hidden shell, and none for the gull's.

### Taps and holds

A click or a press of Enter is a tap too. It's proved that a tap with Adopt on never means a drop or a shoo. It's also proved that a finger that has been down for half a second isn't taken for a tap, so long as no other has come down since.

These are only tested:

- One tap does one thing, to what was there when the finger came down. A tap on the beach never presses anything on a panel. A button is pressed only if the finger came down on it, and it's still there at the lift.
- With Adopt off, a finger's tap shoos the crab that a hold there would pick, if that crab is in a line. Otherwise it does as a mouse, a pen or Enter does, which is to shoo a waiting crab that it's right on, or else drop a shell.
- A finger shoos or adopts the crab that it came down on, even if that has walked on. If the crab to shoo has left its line by the lift, nothing happens. A shell is aimed at where the finger lifts.
- Two fingers never tap. One that was ever down together with another doesn't drop, shoo, adopt or press a button, wherever the other was and whichever came first.
- One finger that's kept still for half a second from when it comes down is a hold. That's real time, even in a pause or fast forward. A mouse or a pen never holds, and nor does a finger that has dragged or pinched.
- A hold picks the crab whose middle is nearest, within 22 pixels, or else the one that a mouse would point at. It never shoos, drops or adopts.
- Pointing at a crab or holding it brings a caption that says how its shell fits. A hold's caption keeps up with its crab until the finger lifts, drags, is interrupted, or is joined by another, even on a panel. While Adopt is on, a caption leaves out the hint about shooing.

### Adopted crabs

These are proved:

- A crab that you ask for is adopted exactly if it isn't yet and a name is free. No two share a name.
- Adopting or letting go changes no shell, line or crab's place, and no other adopted crab. Neither happens just by time passing.
- A story has exactly the moves that its crab has made since it was adopted, oldest first. Each line has the two shells' sizes, and belongs to the gift whose empty shell the crab took.

These are only tested:

- With Adopt on, the next tap on a crab adopts it, even in a pause, and turns Adopt off. It picks as a hold does. A tap that finds no crab, or an adopted one, does nothing. Choosing a shell turns Adopt off too, and it's disabled while you have three.
- Each crab gets the first free name of Pebble, Kelp and Winkle, which begins its caption and is on its tag. Tags that would overlap are stacked. The names are beside Adopt, and each says "cramped" or "content".
- Adopting a crab, or picking its name, opens its card. Picking the name again closes it.
- The card has the story, with each gift's size, color and giver, even after its thread has gone.
- While the crab is cramped and not in line, its card suggests the smallest size that's at least 3 mm larger than its shell. Once that shell is 58 mm or more, the card says instead that it's fully grown, though a crab of 62 mm in a shell of 58 is still cramped.
- It grows a millimeter for each 5 seconds of beach time in which it has room, to the same limits as any crab.
- It heeds only empty shells within 30 cm, which a circle shows while it's cramped. When it's strolling and cramped, it goes at once to the nearest of those that has landed, hasn't started to sink, has no rush under way, and could give it a place. That goes by the crabs in line, and not those on their way.
- One that was on its way or in line when it was adopted carries on. It never gives up waiting, but a shoo or a sinking shell sends it away.
- Let go makes it an ordinary crab, frees its name and forgets its story.

### Give

Give is a button on a cramped crab's card, which hands it a new shell. These are proved:

- A card offers a size exactly if its crab is cramped and that size is 1 to 7 mm larger than its shell.
- Handing a shell over makes exactly one gift of yours, one move and one line of that crab's story, or else changes nothing.
- The shell is new to the beach, and goes straight onto your crab's back, so no other crab can have it first. Your crab is then in no line.
- Every other crab keeps its shell and its story, and stays in any line. The other empty shells stay too, but it isn't proved that they keep their places and their time.
- The old shell is then the same gift's empty shell, and its minute starts from zero.
- It's refused only if the crab isn't adopted or isn't cramped, the shell isn't 1 to 7 mm larger than its own, or no room was found for the old one. Otherwise the crab moves, which is checked on every call. Finding the room is only tested.

These are only tested:

- The button is there only if the card offers a size. It names and hands over that size, whatever is chosen in the tray, and leaves that choice alone. It comes before the card's remark, so it stays put as that comes and goes.
- The size that "Try" suggests can't always be handed over, since it may be one to line up behind. A fully grown crab that's cramped can still be handed a Huge one.
- The crab moves in at once, even in a pause, and even to gain less than 3 mm. It turns back from any shell that it was on its way to, and then shows off and grows as after any move.
- It changes shells where it stands, with no leap, and the gift's thread starts there with that move. It lets go of any other gift's strand.
- The old shell doesn't fall. It lies beside the crab and not under it, where there's room for a line. It gets a dropped shell's notice if it's out of view.
- A refusal says why. With 16 empty shells or no room for a line, that's a refused drop's notice. A press is also refused if the crab has moved or been let go by the next frame.
- Two taps or clicks on one spot of Give, up to a second apart, give one shell and never let the crab go. For 1.2 seconds after a press, another within 10 pixels does nothing to whatever has taken Give's place.

### The view and the page

All of these are only tested:

- Drag to look around, and scroll or pinch to zoom. With the beach focused, the arrows move a sight that points as the mouse does, in small steps with Shift, and + and - zoom.
- The view follows the crab whose card you've opened, until you drag, use an arrow key, pick a gift or press Show. A pinch counts as zooming, even if both fingers slide, and so do the first 22 pixels of the finger that's left.
- Following a crab, or pressing Show, brings the crab or the shell as near to the middle as the beach's edge allows, and doesn't zoom.
- Each move ties a knot in its gift's thread, and the crab trails a strand of it away. A thread lasts about three minutes, or less if there are more than 20. There are eight colors, used in turn, so two threads can match.
- The list of gifts says whether each was yours or the gull's. Picking one makes its thread stand out, with a circle as far out as it reached.
- The switches pause the beach, fast forward it, and turn on a note for each move. A day lasts five minutes, and the threads glow at night.
- The panels keep apart in windows from 320 by 568 upright, and from 568 by 320 sideways. On an upright phone the card is below the middle, which leaves the sand by the sea in view.
- The switches and the zoom buttons are along the bottom edge, beside the tray. They're above the tray in a window that's under 560 pixels wide, or up to 760 wide and over 480 tall.
- In a window that's over 760 pixels wide and up to 480 tall, the title loses its two sentences while any crab is adopted.
- While the browser has no GPU, the beach stands still and ignores taps, Give and Let go.

## Limits

- Nothing is saved, so a reload starts a new beach.
- Let go doesn't ask first. A tap after its card has gone is a tap on the sand, so a double tap on Let go can drop a shell.
- At 568 by 320, a second tap that strays more than 10 pixels from the first on Give can reach Let go.
- Since Adopt picks as a hold does, even with a mouse, a click can adopt a different crab from the one that's captioned.
- Near the beach's edge, a followed crab or a shown shell can be behind a panel, even the crab's own card, until you zoom in and drag. That happens within about 100 pixels of the far side, for instance, where the tray is.
- In a low window, such as 568 by 320 or 844 by 340, the card may have to be scrolled to reach Give or Let go.
- A pinch on a panel enlarges the whole page, and only another pinch on a panel undoes that.
- Larger text in the browser's settings can make the panels overlap.

## The code

The code is in site/src.

- **rules/** says who lives where and who waits where, and has most of the proofs.
- **world/** moves everything on the CPU. Start with gathering.stet, which is what goes on around one empty shell. The claims about drops and steps of time are in world.stet, those about stories in crowd.stet, and those about Give in beach.stet.
- **draw/** has the shaders. There are no images, since each shape is cut out of a quad.
- **stage.stet** runs each frame. device.stet finds the GPU, and viewport.stet moves the camera.
- **input.stet** hears the canvas. When a pointer lifts, gesture.stet says whether it was a tap, and presses.stet rules out a second finger or a repeat, as it does for buttons. taps.stet says what the tap means, and orders.stet carries that out on the next frame.
- **app.stet** lays out the panels, which are tray.stet, ledger.stet, pets.stet and controls.stet. card.stet words a card and chooses its offer, and notices.stet words the notices.

A file's own tests are in the .tests file of the same name. The rules above are tested here:

| Subject | Tests of the world, in world/ | Tests of the page |
|-|-|-|
| Shells, lines and dropping | beach.tests, gathering.tests | notices.tests |
| Whole plays, with every shell counted | world.tests | |
| Taps and holds | | taps.tests, gesture.tests, presses.tests, input.tests |
| Adopted crabs | pet.tests | pets.tests |
| Give | handing.tests | give.tests |
| The view and the page | gift.tests, summary.tests | viewport.tests, ledger.tests, controls.tests, panels.tests, device.tests, draw/scene.tests |

The shared helpers are in visit.tests and world/helpers.tests. The spec functions, `model_line`, the `Warden`, the `Biographer` and the `Onlooker` say a rule a second time on purpose, so don't merge them with the code that they check.

The page uses Stet's look, icons, dialog, toasts, tooltips, shortcuts and gestures, and the rules and buttons of extra/zoomable. gesture.stet adds the hold, which extra/gestures doesn't have. The page leaves out the `Zoomable` frame, which enlarges markup, because the canvas has to be drawn afresh at each scale to stay sharp. The list of gifts is five buttons, with no columns to sort, so it isn't an extra/data_table, and nor is a story. The names aren't widgets/tabs, which always has one selected, since picking a name again closes its card. A tag isn't a widgets/floating panel, which would stay in the window and over the panels when its crab doesn't.
