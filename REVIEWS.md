# Reviews

## 2027-01-09, of fc428b7

Three bugs, all about timing or a second tab. I found none in growth, cutting, previews or Mark it again.

### What I tried

All of it was on the built site, in headless Chromium.

- 70 random plans on the three species, up to year 56, with changes of care, absences and reloads. Each removed just the right shoots, and the tree then grew to its preview's figures. 29 plans were passed up and marked again up to six seasons later, and got the marks that I'd worked out separately.
- The ticket's cases 1 and 6, Enter held on seven buttons, keys on a slider and in a dialog, a wire dragged off the stage, and cutting the whole trunk.
- Double clicks and taps on Pass it up, a shape and Mark it again, at 13 window sizes, some with the CPU slowed six times. None did any work unasked.
- Two tabs, Back to a page that another tab had changed, a gallery of 300 shapes, a gallery that can't be opened, a save that's cut short, a killed browser and wrong clocks.

Slow devices were Chromium's CPU throttling, and touches were emulated. Low and "the three" are as in TICKET.md.

### Bugs, worst first

**1. Leaving one tab can silently undo work that was just done in another.**

- Input: open the page in tabs A and B, and press N 52 times, to Autumn, year 20. In B, mark the three. Go to A, and sweep the mouse across the crown (8 moves, 30 px and 16 ms apart). Straight away bring B to the front and click Carry out the plan, holding the button for 100 ms. That's a person with two windows side by side, who crosses one's tree to click in the other. A is only pointed at.
- Right: 2 scars and no marks, in both tabs. README.md says that pointing and leaving never change the tree, and that there's no undo.
- Seen: the tree is left with 0 scars and its three marks, with no notice, and a reload doesn't bring the cuts back. The gallery has "Had you not carried out a plan of 2 cuts and 1 wire" all the same.
- How often: 1 try in 5 at full speed, and 5 in 5 with A's CPU slowed four times. When slowed, Cut it on Low was lost 5 times in 5, and Wait 12 times in 12 with clicks of 80 and 150 ms (but never with 300 ms), where I saw the new season saved and then taken back. Neither was lost at full speed. I used `Page.bringToFront` and `Input.dispatchMouseEvent`, with no focus emulation, and didn't wait for A to answer.

**2. Work that's done while the gallery is loading leaves it wrong for good.**

- Input: have 300 shapes of a tree of about 680 shoots. Mark one cut, pass it up, and mark it again. Reload, and click Carry out the plan while the page says "Gallery loading…". That lasted up to 1 s at full speed, and up to 4 s with the CPU slowed four times.
- Right: "Had you cut it" comes down, as README.md and the ticket say, and "Had you not cut it" hangs first. The count stays the same. That's what a click after the loading does.
- Seen, all three times that the click came during the loading: "Had you cut it" stays first, though that cut was made, and the count goes up by one. "Had you not cut it" hangs last, behind 25 presses of Show older shapes. A reload mends neither. The wrong order was known already, but not the shape that stays.

**3. A shape opens by itself.**

- Input: in tab A, choose Low, leave it, and open its shape. In tab B, open that shape and take it down. Back in A, where it has closed, choose Low and leave it again.
- Right: the shape hangs, and nothing opens, as with any other Leave it.
- Seen: its dialog opens over the tree unasked. Nothing is lost.

### For the owner to decide

README.md names each of these, so I don't count them as bugs. I tried them, and each could hurt a user.

- **A killed browser loses recent work, but keeps its shape.** I killed it 3 s after a cut. The branch was back, and "Had you not cut it" still hung, with no notice.
- **A saved tree that can't be read is replaced by the first tree.** With its last 30 characters gone, the page said so and started over. The old text is kept in storage, but the page has no way to get it back, it isn't in the gallery, and there's no export.
- **A clock that jumps ahead ages the tree for good.** A jump of about a year while away brought three years, without asking.
- **A clock that's set back and left there swallows a real absence.** After it went back 24 hours, 24 hours away brought no season instead of four.
- **A device that sleeps without telling the page brings no seasons.** Twelve hours brought none, then or later. Someone who only ever shuts the lid may never see the tree grow by itself.
- **If the gallery can't be opened, no new tree can be planted,** and Pass it up clears the marks though their shape can't be saved. The page does say that it couldn't save.
