# The Bonsai's Possible Futures

This is a web page for learning what a cut will do to a bonsai. You hold the shears over a branch of a miniature tree, and see the next three years with that branch and without it. Then you cut it, wire it or leave it. The tree grows while you're away, and a gallery keeps the shapes that you passed up.

It's a flat, simplified tree, with numbers that were tuned by eye. It shows the ideas, and isn't advice for a real one.

## Make a first cut

You need Stet, and Node 22.15 or later. Run this in the project's folder, and open http://127.0.0.1:8080.

    stet run

Everyone starts with the same maple, in Autumn, year 7. If you've been here before, use a private window to get it back.

1. Press Tab, which gives the tree the focus. Press Up ten times to climb the trunk, and then Right. The shears are now on the third branch from the bottom. You can also choose a branch by clicking it.
2. Look at the ghosts. Amber is what you'd only have if you left the branch, teal is what you'd only have if you cut it, and gray grows either way. The bright dots are buds that only the cut would wake. The page says "This cut takes off 28 shoots, and by autumn, year 10, it wakes 8 buds that would have slept." It gives these figures:

   | In 3 years | Growing tips | Lost to shade | Trunk |
   |-|-|-|-|
   | If you leave it | 99 | 1 | 51.8 mm |
   | If you cut it | 83 | 0 | 51.7 mm |

3. Press Enter to cut. There's no undo. The tree now has 1 scar, and "Had you not cut it" hangs in the gallery below.
4. Press N twelve times, to wait until Autumn, year 10. Drag the slider back to Today. The figures are 83, 0 and 51.7 mm, just as the preview said.

From there, point at any branch to see its futures. The slider winds them back and forth, and **Enlarge** opens them side by side. Pick up the **Wire** and drag a branch to bend it, or use **Mark it** to plan several cuts and bends together. **Keys** lists the keyboard's controls.

## What is proved, and what is only tested

It's proved that a preview is the tree that will grow, that a cut takes exactly its branch, and that buds wake by their light and the tips beyond them. It's also proved that scars stay, and how many seasons an absence brings. The compiler checks that previewing can't save anything. The pictures, the figures and what each control does are only tested.

Each rule in the next section says how it's checked. Three limits apply to all of the proofs:

- The proofs are about values, and not the browser's storage. Saving the tree, loading it and hearing of another tab's save are only tested.
- They take the light on each shoot as given. Working that out is only tested, against a plain model that looks up at the sky from each shoot.
- They don't rule out a crash. They say what's true of each step that finishes.

These commands run the checks:

    stet prove             # proves the claims
    stet test              # runs the tests, some of them in Chromium
    stet test --scripts    # also runs those in test/, on the built site
    stet release           # proves and tests, and writes the site to site/dist

## The rules

A sentence in bold must always hold. *Work* means cuts and wires, a *plan* is the work that's marked, and a *shape* is a picture in the gallery.

### Previews

**A preview matches what will grow, given the care that it assumes.** Sun and feed stay as you set them, and previews assume that they will.

- Proved: if you carry out a plan and let up to twelve seasons pass with that care, the tree is identical to that season's preview. That holds whether they pass one at a time, or while you're away.
- Only tested: that the page carries out the plan that it showed, and that the pictures, figures, ghosts and lit buds are of the right trees. session.tests plays whole sessions against a plain model.

**Marking, previewing and leaving never change the tree, and only your asking carries out a plan.** One press of Wait or N brings one season, however long the key is held. Quick presses each count, and the keys that climb and bend repeat.

- Checked by the compiler, for the whole page: the tree, its care and its marks are only saved by the buttons and keys that change them, and as you come. Pointing, dragging, the sliders and looking round the nursery save nothing. In the gallery, only Mark it again saves them.
- Checked in the same way: marking, unmarking, passing up, sun, feed and saving the time can't call the code that cuts, ages or replants the tree. Only its own button reaches Carry out the plan.
- Only tested: that each of those controls does just its own job, that Enter and N are the only keys that change the tree, that Enter only cuts while the tree has the focus, and what a held key does.

### Cuts and wires

The lowest length of the trunk can't be cut or bent. A single cut or wire counts as a plan of one.

**A plan removes exactly the branches that are marked for cutting, and their descendants.**

- Proved: those shoots go, and no others, both in the preview and on your tree. Each cut that isn't idle leaves a stump, which keeps its old scars, and gains a bud and one scar with the branch's angle and thickness. Every other shoot is untouched, unless it takes one of the plan's wires. Every shoot is always joined to the base.
- Checked at run time, to keep every shoot joined: a new shoot has a parent, no shoot changes its parent, and a falling twig bears nothing.
- Only tested: finding the branch under the pointer, that a tap on the tree works no button, and the counts that the page gives.

**A wire only bends.** Thick wood bends less. A wire comes off by itself after a year, the bend stays, and wood that swelled under it is marked.

- Proved: wiring changes nothing but the turns and wires of that branch's unwired shoots, and never the base. A branch with no wire always takes one, and so does each in a plan whose mark isn't idle. A wire comes off after exactly four seasons, and no season moves any wood.
- Only tested: which way and how far it bends, and which shoots share the bend.

**Scars stay.**

- Proved: nothing but a cut can add a scar to a tree or take one away, and it only takes those on the branch that goes. That's claimed of every method that changes a tree, so it binds later ones too. However many seasons pass, scarred wood stays on the tree. A wire's marks outlast every season and later wire, for as long as their shoot does.
- Only tested: that scars and a wire's marks are drawn, and how much wood has to swell to be marked.

### Plans

Mark it (M) adds the chosen cut or bend to your plan, and lets go. A branch has one mark, which a new one replaces, and any number of branches can be marked. Marks are numbered on the tree and in a list, where you can find each or unmark it. Unmarking hangs nothing.

While there are marks, Cut it and Wire it aren't offered, Enter on the tree marks, and Leave it and Wait let go of the chosen branch without passing it up. The futures compare the tree left alone with the whole plan. With a cut or bend in hand, which includes holding the shears over a branch, they compare the plan as marked with the plan as Mark it would make it.

Carry out the plan does it all, and hangs the tree left alone. Pass it up hangs the plan's future. Both need marks and no chosen branch, and both clear the marks. They also wait for a second after seasons pass in a window that was in view, so that the click that brings you back can't decide a plan whose preview has just changed.

**The order of marking never matters.** Cuts come first. Wires go on what's left, outermost first, so an inner wire stops short of an outer one. A mark on wood that another mark cuts off is *idle*. It does nothing and isn't counted, until that cut is unmarked.

- Proved: two plans with the same marks give the identical tree, and a mark is idle just when another cuts off its wood. Marking or unmarking changes just that branch's mark, and clearing the marks changes nothing else.
- Only tested: that wires go on outermost first, and all that the buttons and keys above do.

**Marks wait for you.** They're saved with the tree, and kept through care and seasons.

- Proved: however many seasons pass, a mark stays for just as long as its branch does. A bend is kept, or shrinks to the end of the Bend slider if it's past that. Carrying out a plan or planting a tree leaves no marks.
- Only tested: that marks are drawn and listed, and that when one goes or shrinks, the tab where those seasons pass tells you.

### Growth

**Buds wake according to their light and the tips still suppressing them.** A tip's hold is 100 at its own joint, and fades to 8 further back. A tip has room to lengthen until it's too far from the roots, or down at the soil.

- Proved: in spring and summer, side shoots come from just those buds whose light is at least 40 more than the hold on them, and those buds are used up. No bud is lost otherwise, unless its shoot goes, and nothing sprouts in autumn or winter. Only tips beyond a bud hold it back, none wakes under its own tip or in less than 40% light, and one with that much light and no tip beyond it is always due to wake. In spring and summer, a tip moves on to a new shoot just when it has 60% light and room, and otherwise stays for as long as its shoot does.
- Only tested: how fast a hold fades, whether a tip has room, the length and direction of new shoots, that a fallen side shoot leaves a bud, and that a cut never sends a waking bud back to sleep.

**Foliage thickens the wood that feeds it.** A shoot is leafy if it has a tip or is under two years old.

- Proved: each autumn, every length of wood that's leafy, or has a leafy shoot beyond it, gets thicker. The gain depends only on how many such shoots there are, its own thickness and the feed. No other wood thickens, none does in another season, and none ever thins.
- Only tested: the size of the gain, and that more leaves or richer feed never add less.

**Shaded twigs weaken.**

- Proved: in every season, a shoot in less than 44% light loses vigor until it has none, and any other gains it until it's full. Only a spent, unscarred shoot falls, and only in winter. After that, every spent shoot that's left is the base, has a scar or bears another shoot.
- Only tested: how much vigor is lost or gained.

### Time away

**Seasons pass as you return, and time at the page brings none, then or later.** You're away while the page is closed or hidden, or its window lacks the focus. With several tabs open, you're away only while you're at none of them. The page saves the time as you come, as you leave, and every five minutes in between. Leaving doesn't let go of the chosen branch.

- Proved: a return brings one season for each whole six hours since the time was last saved, counting the hours that were left over, up to twelve. It never brings more. Saving the time while you stay keeps the hours left over and adds nothing to them, and a new tree starts with none.
- Proved: a return brings fewer in just two cases. If the page never learned that you'd left, and its next save isn't ten seconds overdue, that looks like a change of tabs, and no time is counted. If the clock has been set back, that brings no season, and the seasons go on from its new time. Its next jump forward by as much or more is taken as its being put right, and that much isn't counted.
- Only tested: that the page knows when you come and go, and saves the time then and while you stay. away.tests plays runs of stays and absences in two tabs, against a plain sum of the time away, and test/window.mjs tries losing just the focus.

### Saving, and two tabs

The tree and the gallery are saved in your browser, and nowhere else. A saved tree is checked as it's loaded. If it can't be read, or has a floating branch or a mark on a missing one, the page says so and starts you over with the first tree. The old one doesn't go to the gallery.

A *change* is a cut, wire, mark or season that you ask for, other care or a new tree. When another tab changes the tree, its care or the marks, this one lets go of its branch. If it hasn't yet heard, it won't cut, wire or decide a plan, and says so. Nor will it mark, unmark or mark again, if the tree itself has changed. All of that is only tested.

**Looking at your tree or leaving it, in any tab, never undoes a change,** however busy that tab is.

- Checked by the compiler: staying and leaving can only call the code that saves the time. Coming can also save the seasons that it brings, but can't call the code that saves a change.
- Proved: once a change is saved, it's what the saves add up to, even if a tab that hasn't heard of it then saves any time, or the seasons of a return. Saving the time leaves the tree, its care and the marks as they were, so it takes back no return's seasons either.
- Only tested: that each of those is saved under its own key, and that a late tab doesn't upset the hours left over. late_tab.tests tries each kind of change against each kind of visit, and test/tabs.mjs leaves a busy tab in a real browser.

### The gallery

**The gallery has what you passed up.** It keeps the future that you didn't choose, once for each kind of care that you passed it up with. A shape comes down if you change your mind, and do just that work on the tree as it stood. A plan's shape goes by the work that it does, so idle marks make no difference, and a plan of one has the caption of that cut or wire. Opening a shape also shows the tree as it stood, with those branches marked.

New tree offers a maple, a pine or a cherry. Your old tree goes to the gallery, and stays in its pot if it can't be saved there.

The gallery has no limit, and never drops a shape to make room. Until it has been read, it says that it's loading, and gives no count. You can prune meanwhile, and it ends up as if you had waited. If it can't be read, it says that instead, and if only some shapes can't, it says how many.

- Proved: a plan's shape is the tree that would have grown from it in three years, and it keeps the tree as it stood. A new tree only replaces yours after the gallery has reported saving it.
- Checked by the compiler: only a decision hangs a shape, and only a decision or the shape's own button takes one down.
- Only tested: that the gallery's report is true, and is of the tree that's still in the pot. So is which shapes are hung and taken down, their order, which branches each shows marked, and that none replaces another. test/loading.mjs compares a keeper who decides and plants while the gallery is loading with one who waits, and test/gallery_status.mjs watches all that it says.

### Mark it again

An opened shape of a cut, wire or plan that you passed up offers to mark that work on your tree, in that season or a later one. Marks that were idle aren't part of a shape, so they don't come back. The opened shape says what would be left out or would shrink, and so does a notice afterward. If nothing can be marked, the button is disabled. It isn't offered for work that you carried out, or a tree that you gave up. Nor is it for a shape of an earlier tree, even of the same species, and the opened shape says why.

When you press it, the shape closes, and the tree comes into view with the focus and no branch chosen. The slider keeps its place, and the second half of a double click doesn't work the button or slider that comes under it.

**Mark it again changes only your marks, and gives the plan that you'd get by hand.**

- Proved: it marks each cut whose branch is still there. It marks each bend whose branch is there and has no wire on, as far as the Bend slider allows. Those replace the marks on their branches, every other mark stays, and twice is the same as once. It changes nothing else about the tree, its care or the time.
- Proved: a shape of work that you passed up is recognized as your tree's through any seasons, cuts and wires, until you plant another. A shape that isn't recognized marks nothing, and nor does one of work that you carried out or a tree that you gave up.
- Checked by the compiler: only its own button reaches it, and it can't hang a shape or take one down.
- Only tested: that an earlier tree's shape isn't mistaken for this one's, that a shape keeps the marks that you passed up, and all that the page offers, says and shows. test/large_plan.mjs passes up, marks again and carries out a plan that marks every branch of an old tree.

### Pictures

**The pictures show the tree that you have.** A branch that's wired down past the soil hangs in front of the pot and the bench, where its twigs are drawn paler. Every dialog opens at its top, and every picture comes back after the browser restarts its graphics.

- Only tested: all of that. test/graphics.mjs makes Chromium restart its graphics.

### Older saves

Gardens and galleries that earlier versions of the page saved still open, though they may hold less. This is only tested.

- A garden that doesn't say whether you were at the page counts all the hours up to its first return as time away.
- A shape that doesn't have the tree as it stood opens without that picture, and doesn't offer Mark it again.
- A shape that was saved without regard to its care still comes down if you do that work.

## Limits

The owner has accepted these.

- **The page has only been tried in Chromium,** and Stet's pages are experimental.
- **The page goes by what the browser tells it.** If it never learns that you left, as when the browser is killed, it counts from the last time that it saved. So up to five minutes at the page can count as time away, or more if the browser lost that save or had no room for it. If the device sleeps, and the page stays open and is never told, that's time at the page.
- **A wrong clock can add or swallow seasons.** One that jumps ahead while you're away looks like an absence, and brings up to three years without asking. So does a slow clock that's put right in several steps, or after an earlier, larger setback that was never undone. If a clock is set back and left there, a real absence may be taken for its being put right.
- **If two tabs both make a change before either hears of the other's, the later may win.** Two tabs that both bring the seasons of one absence keep the later one's count.
- **A killed browser can lose the last minute's changes,** though their shapes may still hang. The tree is in the browser's local storage, and there's no export.
- **A large gallery is slow to read.** Each shape of an old tree takes about 250 KB, half of which is the tree as it stood. All are read as the page opens, which takes a second or two for a few hundred. A new tree waits for that. Shapes aren't saved until then either, so the browser asks before you close the page.
- **A large gallery takes much memory,** since every shape is held there. That's about 150 MB for 300 of an old tree, and 1.3 GB for 3,000, and a phone may close such a tab. With hundreds on show, resizing the window can freeze the page for seconds.
- **If the gallery can't be opened,** no new tree can be planted, and Pass it up clears the marks though their shape can't be saved.
- **Once a full gallery has failed to save, reload before taking shapes down.** Otherwise they come back.
- **A shape that another tab took down while it was open opens by itself if it's hung again.**
- **A very large plan is slow to preview.** With all 700 branches of an old tree marked, that takes up to half a second.
- **A very old tree's roots outgrow its pot,** by about year 200 on lean feed. That's only how it looks.

## The code

The page is in site/src. `stet run --watch` builds it again as you edit.

- rules/ has the tree, its growth and its futures, with all of the proofs about them and no page. Start with tree.stet, growth.stet, plan.stet and garden.stet. time.stet has the clock's sums, and saves.stet says why the garden is saved in three parts. The gallery's rules are in keepsake.stet, marking_again.stet and shape_keys.stet.
- app.stet lays out the page. The claims at its top say who may save what.
- saving.stet has the garden's storage, and gallery.stet has the shapes'. bench.stet has the garden that's on show and the tool in hand, and preview.stet works out their futures.
- decisions.stet, planting.stet and visits.stet are all that saves the garden. Each reads it afresh first. commands.stet has the keys.
- views/ shows all of that, and paint/ draws on a canvas.
- The page's tests are the .tests files beside app.stet, one for each subject, and they share driving.tests. The scripts in test/ try what a page test can't, and share chromium.mjs. graphics.mjs and loading.mjs each take most of the minute that a script is allowed, so put a new test elsewhere.

It uses Stet's look, icons, dialogs, toasts and shortcuts. These parts might have fitted, and were left out:

- extra/zoomable and extra/gestures pan the picture on a drag, and here a drag bends a branch. Two buttons step along a branch instead, for twigs that are too small to hit.
- extra/tree_view would list hundreds of shoots that have no names. The arrow keys climb the picture itself.
- extra/data_table has columns to sort and filter. The marks are a plain list, whose order is that of their numbers on the tree.
- widgets/tabs switches between panels, and the two tools share one.
- extra/undo isn't used because a cut is meant to be final.
