# Reviews

Bugs 1, 2, 4 and 5 below have been fixed. The owner accepts the other bugs and the gaps as they are.

## 2027-01-09, of fc428b7

Three bugs, all about timing or a second tab. I found none in growth, cutting, previews or Mark it again.

### What I tried

All of it was on the built site, in headless Chromium.

- 70 random plans on the three species, up to year 56, with changes of care, absences and reloads. Each removed just the right shoots, and the tree then grew to its preview's figures. 29 plans were passed up and marked again up to six seasons later, and got the marks that I'd worked out separately.
- The ticket's cases 1 and 6, Enter held on seven buttons, keys on a slider and in a dialog, a wire dragged off the stage, and cutting the whole trunk.
- Double clicks and taps on Pass it up, a shape and Mark it again, at 13 window sizes, some with the CPU slowed six times. None did any work unasked.
- Two tabs, Back to a page that another tab had changed, a gallery of 300 shapes, a gallery that can't be opened, a save that's cut short, a killed browser and wrong clocks.

Slow devices were Chromium's CPU throttling, and touches were emulated. Low and "the three" are as in TICKET.md.

### Bugs, worst first

**1. Leaving one tab can silently undo work that was just done in another.**

- Input: open the page in tabs A and B, and press N 52 times, to Autumn, year 20. In B, mark the three. Go to A, and sweep the mouse across the crown (8 moves, 30 px and 16 ms apart). Straight away bring B to the front and click Carry out the plan, holding the button for 100 ms. That's a person with two windows side by side, who crosses one's tree to click in the other. A is only pointed at.
- Right: 2 scars and no marks, in both tabs. README.md says that pointing and leaving never change the tree, and that there's no undo.
- Seen: the tree is left with 0 scars and its three marks, with no notice, and a reload doesn't bring the cuts back. The gallery has "Had you not carried out a plan of 2 cuts and 1 wire" all the same.
- How often: 1 try in 5 at full speed, and 5 in 5 with A's CPU slowed four times. When slowed, Cut it on Low was lost 5 times in 5, and Wait 12 times in 12 with clicks of 80 and 150 ms (but never with 300 ms), where I saw the new season saved and then taken back. Neither was lost at full speed. I used `Page.bringToFront` and `Input.dispatchMouseEvent`, with no focus emulation, and didn't wait for A to answer.

**2. Work that's done while the gallery is loading leaves it wrong for good.**

- Input: have 300 shapes of a tree of about 680 shoots. Mark one cut, pass it up, and mark it again. Reload, and click Carry out the plan while the page says "Gallery loading…". That lasted up to 1 s at full speed, and up to 4 s with the CPU slowed four times.
- Right: "Had you cut it" comes down, as README.md and the ticket say, and "Had you not cut it" hangs first. The count stays the same. That's what a click after the loading does.
- Seen, all three times that the click came during the loading: "Had you cut it" stays first, though that cut was made, and the count goes up by one. "Had you not cut it" hangs last, behind 25 presses of Show older shapes. A reload mends neither. The wrong order was known already, but not the shape that stays.

**3. A shape opens by itself.**

- Input: in tab A, choose Low, leave it, and open its shape. In tab B, open that shape and take it down. Back in A, where it has closed, choose Low and leave it again.
- Right: the shape hangs, and nothing opens, as with any other Leave it.
- Seen: its dialog opens over the tree unasked. Nothing is lost.

### For the owner to decide

README.md names each of these, so I don't count them as bugs. I tried them, and each could hurt a user.

- **A killed browser loses recent work, but keeps its shape.** I killed it 3 s after a cut. The branch was back, and "Had you not cut it" still hung, with no notice.
- **A saved tree that can't be read is replaced by the first tree.** With its last 30 characters gone, the page said so and started over. The old text is kept in storage, but the page has no way to get it back, it isn't in the gallery, and there's no export.
- **A clock that jumps ahead ages the tree for good.** A jump of about a year while away brought three years, without asking.
- **A clock that's set back and left there swallows a real absence.** After it went back 24 hours, 24 hours away brought no season instead of four.
- **A device that sleeps without telling the page brings no seasons.** Twelve hours brought none, then or later. Someone who only ever shuts the lid may never see the tree grow by itself.
- **If the gallery can't be opened, no new tree can be planted,** and Pass it up clears the marks though their shape can't be saved. The page does say that it couldn't save.

## 2027-01-09, a second review, of 240bd40

The code is the same as above. Four more bugs, numbered on from those. None loses the tree or makes a preview wrong, and the last is only in how it looks.

### What I tried

I looked where the first review didn't, on the built site in headless Chromium. Touches were emulated.

- About 3,000 random keys, clicks, taps, drags and turns of the screen at four sizes, with keys pressed and second fingers put down during drags. Nothing panicked, and the tree only changed at Enter, N or a button that should change it.
- Taps near the foot of the stage on five sizes of phone, upright and on their sides.
- The first tree up to year 365 on each feed, galleries of up to 3,000 shapes, and 400 previews in a row with an eye on memory.
- A full gallery, local storage that's refused, a tab that's frozen while another cuts its chosen branch, and a restart of the browser's graphics process.
- Enter three times on each button that decides or unmarks, Escape in three dialogs with a bend in hand, quick clicks on Wait and Further out, and N as a capital and with Ctrl.

### Bugs, worst first

**4. One tap on a low twig also presses Toward the trunk, so the cut takes more than was tapped.**

- Input: on a touch screen of 667 × 375, wire Low 60° counterclockwise, so that it hangs beside the pot. Pick up the shears. With nothing chosen, tap the twig at (264, 190), and then Cut it.
- Right: that twig is chosen, and 4 shoots go, as they do with a mouse at that point. The button wasn't there when the finger came down.
- Seen: the button appears under the finger, and the same tap presses it. The twig's parent is chosen, and 6 shoots go. The preview is of that larger cut, so a careful user can catch it, but nothing says that the shears moved, and there's no undo.
- How often: every time, with taps of 40, 120 and 250 ms. On an upright phone of 390 × 760, a tap at (80, 308) goes from 1 shoot to 2. The button is also pressed with the wire in hand.

**5. The tree and the gallery's pictures vanish when the browser restarts its graphics.**

- Input: choose Low and leave it, so that a shape hangs. Then have the browser lose and restore its canvases, as it may after a sleep, a driver's reset or a phone's running short of memory. I used `Browser.crashGpuProcess`, with `--enable-gpu --ignore-gpu-blocklist --enable-gpu-rasterization --use-gl=angle --use-angle=swiftshader --enable-unsafe-swiftshader`.
- Right: the pictures come back once the browser has restored the canvases, which it did. This is a page that people leave open for days.
- Seen, in both tries: the stage is black but for the falling leaves, and "If you leave it" has no picture. They and the gallery's frame were still blank after 30 s. Pointing draws the shears and ghosts on a tree that can't be seen. The next season brings back the tree and its future, but not the frame. A reload mends it all.

**6. Once the gallery is full, shapes that are taken down come back.**

- Input: hang 24 shapes, and leave the site no more room. I set `Storage.overrideQuotaForOrigin` to its usage, waited 35 s and reloaded. Leave one more cut, and the page rightly says that it couldn't save. To make room, take down ten of the older shapes. Wait 40 s, try to plant a new tree, which is refused, and reload.
- Right: the ten stay down. The gallery never drops a shape by itself, so that's the page's only way to make room. The browser allows it: after the reload, with no more room than before, ten that I took down stayed down.
- Seen: the count falls to 15, but after the reload all 24 are back, and the new shape is gone. The earlier notice stays up and the browser asks before reloading, but nothing says that Take it down has stopped working, or that a reload would mend it.

**7. An old tree's roots hang in the air outside its pot.**

- Input: leave the first tree with sun from above and lean feed until year 200. That's 772 presses of N, or six or seven months of daily visits.
- Right: the roots meet the soil, as a young tree's do. The spec's tree is meant to grow old.
- Seen: they reach past the rim at both ends, with nothing under them. By year 365 they stick out by about a seventh of the pot's width on the left. On rich feed they reach the rim by year 100.

### For the owner to decide

- **A gallery with no limit takes memory with none.** README.md gives its size on disk and its time to load. With shapes of a tree in year 30, the page also held 150 MB for 300, and 1.3 GB for 3,000, which took 7 s to load. It went on working here, but a phone may close such a tab, and the tree is on the same page. With all of 300 on show, resizing the window once froze the page for over 6 s. I made these galleries by copying one saved shape.
