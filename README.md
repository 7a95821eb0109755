# The Bonsai's Possible Futures

A web page where you prune a miniature tree, and see what each cut would grow into before you make it.

    stet run --watch    # serves it at http://127.0.0.1:8080
    stet test           # runs the tests, some of them in Chromium
    stet prove          # proves the claims
    stet release        # writes the site to site/dist

It's written in Stet, and needs Node 22.15 or later. Stet's pages are experimental, and this one has only been tried in Chromium.

## How to use it

- **Point at a branch** to see the next three years as ghosts. Amber is what you'd only have if you left it, teal is what you'd only have if you cut it, and gray grows either way. The bright dots are buds that only the cut would wake. The slider winds both futures back and forth.
- **Click the branch,** and then cut it or leave it. Or pick up the wire, and drag the branch to bend it. There's no undo.
- **Wait** for the next season, or come back later. Sun and feed stay as you set them, and previews assume that they will.
- **The gallery** keeps the future that you didn't choose. **New tree** offers a maple, a pine or a cherry, and **Keys** lists the keyboard's controls.

The tree and the gallery are saved in your browser, and nowhere else.

## How the tree grows

It's a flat, simplified tree, with numbers that were tuned by eye. It shows the ideas, and isn't advice for a real one.

- In spring and summer, well lit tips lengthen until they're too far from the roots. A bud wakes if its light is at least 40 more than the hold of the tips beyond it. A tip's hold is 100 at its own joint, and fades to 8 further back.
- In autumn, each length of wood thickens according to the leafy shoots that it feeds.
- A shoot with less than 44% of full light weakens. Once it's spent it falls in winter, unless it has a scar or bears a shoot that stays.
- A cut leaves a scar and a new bud. The lowest length of the trunk can't be cut or bent.
- Thick wood bends less. A wire comes off by itself after a year, the bend stays, and wood that swelled under it is marked.
- A season passes for every six hours of real time. They're counted when you return to the page, and one return brings three years at most.

## The rules that it keeps

What's proved is about calls that return. It isn't proved that the code never panics.

**A preview matches what will grow, given the care that it assumes.** It's proved that if you carry out a plan and let up to twelve seasons pass with that care, the tree is identical to that season's preview. That holds whether they pass one at a time, or while you're away. It's only tested that the page carries out the plan that it showed, that the pictures and figures are of the right trees, and that saving and loading change nothing.

**Previewing never changes the tree.** A preview can only read the tree, and the compiler checks that pressing, moving and releasing the pointer on the picture never touch storage, where the tree is kept. The other controls are only tested.

**A cut removes exactly that branch and its descendants.** That's proved, and so is that every other shoot is untouched, apart from the stump's new scar and bud. It's also proved that every shoot is always joined to the base. Finding the branch under the pointer is only tested.

**Buds wake according to their light and the tips still suppressing them.** It's proved that in spring and summer, side shoots come from just those buds that meet the rule above, and that nothing sprouts in autumn or winter. It's also proved that only tips beyond a bud hold it back, that none wakes under its own tip or in less than 40% light, and that one with that much light and no tip beyond it is always due to wake. Working out the light is only tested. So is that a cut never sends a waking bud back to sleep.

**Seasons pass, and scars stay.** It's proved that a season never thins wood or takes away a scar, that wood only falls in winter, and that wiring neither adds nor removes a shoot. It's proved that a return brings one season for each whole six hours, up to twelve, and none because a clock was set back. How much wood thickens, which twigs fall, how far a wire bends and what the gallery keeps are only tested.

## The code

It's all in site/src.

- rules/ has the tree, its growth and its futures, with all of the proofs and no page. Start with tree.stet, growth.stet and garden.stet.
- paint/ draws on a canvas.
- bench.stet, preview.stet and gallery.stet have the page's state, and views/ shows it.

It uses Stet's look, icons, dialogs, toasts and shortcuts. These parts might have fitted, and were left out:

- extra/zoomable and extra/gestures pan the picture on a drag, and here a drag bends a branch. Two buttons step along a branch instead, for twigs that are too small to hit.
- extra/tree_view would list hundreds of shoots that have no names. The arrow keys climb the picture itself.
- widgets/tabs switches between panels, and the two tools share one.
- extra/undo isn't used because a cut is meant to be final.
