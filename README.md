# The Bonsai's Possible Futures

A web page where you prune a miniature tree, and see what each cut would grow into before you make it.

    stet run --watch    # serves it at http://127.0.0.1:8080
    stet test           # runs the tests, some of them in Chromium, and with --scripts those in test/
    stet prove          # proves the claims
    stet release        # writes the site to site/dist

It's written in Stet, and needs Node 22.15 or later. Stet's pages are experimental, and this one has only been tried in Chromium.

## Time, saving and their limits

- **One press brings one season,** however long N, or a key on the Wait button, is held. Quick presses each count, and the keys that climb and bend repeat.
- **Only time away brings seasons.** You're away while the page is closed or hidden, or its window lacks the focus. With several tabs open, you're away only while you're at none of them. Time at the page brings no season, then or later, and leaving doesn't change the tree or let go of the chosen branch.
- **Each whole six hours away brings a season as you return,** twelve at most. Hours left over are kept through any time at the page, and count toward the next. A new tree starts with none. A garden that was saved before time at the page was left out counts all the hours up to its first return.
- **The page goes by what the browser tells it.** It saves the time as you come, as you leave, and every five minutes in between. If it never learns that you left, as when the browser is killed, it counts from the last of those saves. So up to five minutes at the page can count as time away, or more if the browser lost that save or had no room for it. If you're back before the next save is ten seconds overdue, nothing is counted, since that looks like a change of tabs. If the device sleeps, and the page stays open and is never told, that's time at the page.
- **A clock that jumps ahead while you're away looks like an absence,** and brings up to three years. The page doesn't guess, and doesn't ask. The same goes for a slow clock that's put right in several steps, or after an earlier, larger setback that was never undone. If the clock is set back, the seasons go on from its new time, and its next jump forward by as much is taken as its being put right.
- **If two tabs both do work before either hears of the other's, the later may win.** Work is a cut, wire, mark, season, change of care or new tree. However busy a tab is, coming to it, pointing at it, staying and leaving take none back. Two tabs that both bring the seasons of one absence keep the later one's count.
- **A killed browser can lose the last minute's work.** The tree is in the browser's local storage, and there's no export.
- **The gallery has no limit,** and never drops a shape to make room. Each shape of an old tree takes about 250 KB, half of which is the tree as it stood. All are read as the page opens, which takes a second or two for a few hundred. Until then it says that it's loading, and gives no count. You can prune meanwhile, and it ends up as if you had waited, but a new tree only takes the pot once the gallery has been read and has saved the old one. Shapes aren't saved until then either, so the browser asks before you close the page. If it can't be read, it says that instead, and if only some shapes can't, it says how many.
- **A large gallery takes much memory,** since every shape is held there: about 150 MB for 300 of an old tree, and 1.3 GB for 3,000. A phone may close such a tab.
- **Once a full gallery has failed to save, reload before taking shapes down.** Otherwise they come back.
- **A very old tree's roots outgrow its pot,** by about year 200 on lean feed. That's only how it looks.

## How to use it

- **Point at a branch** to see the next three years as ghosts. Amber is what you'd only have if you left it, teal is what you'd only have if you cut it, and gray grows either way. The bright dots are buds that only the cut would wake. The slider winds both futures back and forth, and **Enlarge** opens them side by side.
- **Click the branch,** and then cut it, mark it or leave it. Or pick up the wire, and drag the branch to bend it. There's no undo.
- **Wait** for the next season, or come back later. Sun and feed stay as you set them, and previews assume that they will.
- **The gallery** keeps the future that you didn't choose, once for each kind of care that you passed it up with. Open a shape to mark its work again. It comes down if you change your mind and do it after all. **New tree** offers a maple, a pine or a cherry. Your old tree goes to the gallery, and stays in its pot if it can't be saved there. **Keys** lists the keyboard's controls.

The tree and the gallery are saved in your browser, and nowhere else.

## Planning a pruning

- **Mark it** (M) adds the chosen cut or bend to your plan, and lets go. A branch has one mark, which a new one replaces, and any number of branches can be marked. With all 700 of an old tree's marked, a preview takes up to half a second. Marks are numbered on the tree and in a list, where you can find each or unmark it. Unmarking hangs nothing.
- **While there are marks,** Cut it and Wire it aren't offered, Enter on the tree marks, and Leave it and Wait only let go of the chosen branch.
- **The order of marking never matters.** Cuts come first. Wires go on what's left, outermost first, so an inner wire stops short of an outer one. A mark on wood that another mark cuts off is idle. It does nothing and isn't counted, until that cut is unmarked.
- **The futures** compare the tree left alone with the whole plan. With a cut or bend in hand, which includes holding the shears over a branch, they compare the plan as marked with the plan as Mark it would make it.
- **Carry out the plan** does it all, and hangs the tree left alone. **Pass it up** hangs the plan's future. Both need marks and no chosen branch, and both clear the marks. If another tab has changed the tree, its care or the marks since your preview, they do nothing and say so. They also wait for a second after seasons pass in a window that was in view, so that the click that brings you back can't decide a plan whose preview has just changed.
- **A plan's shape** goes by the work that it does, so idle marks make no difference to it. A plan of one is that cut or wire, with the same caption. Opening a shape also shows the tree as it stood with those branches marked, unless the shape was hung before there were plans.
- **Marks wait for you.** They're saved with the tree, and kept through care and seasons. A twig that falls loses its mark, and a bend shrinks to what the Bend slider now allows. The tab where those seasons pass tells you. A new tree has no marks. A change to the marks in another tab lets go of your branch, as a change to the tree does.

## Marking a shape again

- **Mark it again,** in an opened shape of a cut, wire or plan that you passed up, marks that work on your tree, in that season or a later one. Your other marks stay, and where a branch has one, the shape's replaces it. Twice is the same as once, and the second half of a double click doesn't work the button or slider that comes under it. Marks that were idle aren't part of a shape, so they don't come back.
- **The shape closes,** and the tree comes into view with the focus and no branch chosen. The tree, its care, the slider and the gallery stay as they are. The marks are like any others, so the shape comes down if you do just that work on the tree as it stood.
- **It only makes marks that you could make by hand.** A branch that has been cut off or has fallen is left out, and so is a bend for a branch that has a wire on now, which keeps any mark that it has. A bend shrinks to what the Bend slider now allows. The opened shape says so, and so does a notice afterward. If nothing can be marked, the button is disabled.
- **It isn't offered** for work that you carried out, a tree that you gave up, or a shape that was hung before there were plans. Nor is it for a shape of an earlier tree, even of the same species, and the opened shape says why.
- **If another tab has just changed the tree,** and this one hasn't heard, it marks nothing and says so.

## How the tree grows

It's a flat, simplified tree, with numbers that were tuned by eye. It shows the ideas, and isn't advice for a real one.

- In spring and summer, tips with at least 60% of full light lengthen, until they're too far from the roots or down at the soil. A bud wakes if its light is at least 40 more than the hold of the tips beyond it. A tip's hold is 100 at its own joint, and fades to 8 further back.
- In autumn, each length of wood thickens according to the leafy shoots that it feeds, and even one adds a little. A shoot is leafy if it has a tip or is under two years old.
- A shoot with less than 44% of full light weakens, and one with more recovers. Once it's spent it falls in winter, unless it has a scar or bears a shoot that stays.
- A cut leaves a scar and a new bud. The lowest length of the trunk can't be cut or bent.
- A branch that's wired down past the soil hangs in front of the pot and the bench, where its twigs are drawn paler.
- Thick wood bends less. A wire comes off by itself after a year, the bend stays, and wood that swelled under it is marked.

## The rules that it keeps

Three limits apply to all of the proofs below:

- **The proofs are about values, and not the browser's storage.** Saving the tree, loading it and hearing of another tab's save are only tested.
- **They take the light on each shoot as given.** Working that out is only tested, against a plain model that looks up at the sky from each shoot.
- **They don't rule out a crash.** They say what's true of each step that finishes.

A saved tree is checked as it's loaded. If it can't be read, or has a floating branch or a mark on a missing one, the page says so and starts you over with the first tree. The old one doesn't go to the gallery.

**A preview matches what will grow, given the care that it assumes.**

- Proved: if you carry out a plan and let up to twelve seasons pass with that care, the tree is identical to that season's preview. That holds whether they pass one at a time, or while you're away. Two plans with the same marks give the identical tree, in whatever order they were marked.
- Only tested: that the page carries out the plan that it showed, and does nothing if another tab has changed the tree, its care or the marks. So is that the pictures, figures, ghosts and lit buds are of the right trees. session.tests plays whole sessions against a plain model.

**Marking, previewing and leaving never change the tree, and only your asking carries out a plan.**

- Checked by the compiler, for the whole page: the tree, its care and its marks are only saved by the buttons and keys that work on them, and as you come. Pointing, dragging, the sliders and looking round the nursery save nothing. In the gallery, only Mark it again saves them. The claims are at the top of app.stet.
- Checked in the same way: marking, unmarking, passing up, sun, feed and saving the time can't call the code that cuts, ages or replants the tree. Only its own button reaches Carry out the plan. Only a decision hangs a shape, and only a decision or the shape's own button takes one down.
- Proved: saving the time leaves the tree, its care and the marks as they were. Marking or unmarking changes just that branch's mark, and clearing the marks changes nothing else.
- Only tested: that each of those controls does just its own job, that Cut it, Wire it and Enter do no work while there are marks, that Enter and N are the only keys that change the tree, that Enter only cuts while the tree has the focus, and that a held key brings no more seasons than one press.

**Looking at your tree or leaving it, in any tab, never undoes your work.**

- Checked by the compiler: staying and leaving can only call the code that saves the time. Coming can also save the seasons that it brings, but can't call the code that saves work.
- Proved: once work is saved, it's what the saves add up to, even if a tab that hasn't heard of it then saves any time, or the seasons of a return. No saved time takes back a return's seasons either.
- Only tested: that each of those is saved under its own key, and that a late tab doesn't upset the hours left over. late_tab.tests tries each kind of work against each kind of visit, and test/tabs.mjs leaves a busy tab in a real browser.

**A plan removes exactly the branches that are marked for cutting, and their descendants.**

- Proved: those shoots go, and no others, both in the preview and on your tree. A single cut counts as a plan. A mark is idle just when another cuts off its wood. Each cut that isn't idle leaves a stump, which keeps its old scars, and gains a bud and one scar with the branch's angle and thickness. Every other shoot is untouched, unless it takes one of the plan's wires. Every shoot is always joined to the base.
- Checked at run time, to keep every shoot joined: a new shoot has a parent, no shoot changes its parent, and a falling twig bears nothing.
- Only tested: finding the branch under the pointer, that a tap on the tree works no button, and the counts that the page gives.

**Marks wait for you.**

- Proved: however many seasons pass, a mark stays for just as long as its branch does. A bend is kept, or shrinks to the end of the Bend slider if it's past that. Carrying out a plan or planting a tree leaves no marks.
- Only tested: that marks are drawn and listed, and that the page tells you when one goes or shrinks.

**Mark it again changes only your marks, and gives the plan that you'd get by hand.**

- Proved: it leaves the tree, its care and the time as they were. For a shape of your tree, it marks each cut whose branch is still there. It marks each bend whose branch is there and has no wire on, as far as the Bend slider allows. Those replace the marks on their branches, every other mark stays, and twice is the same as once.
- Proved: a shape of work that you passed up is recognized as your tree's through any seasons, cuts and wires, until you plant another. A shape that isn't recognized marks nothing, and nor does one of work that you carried out or a tree that you gave up.
- Checked by the compiler: only its own button reaches it, and it can't hang a shape or take one down.
- Only tested: that an earlier tree's shape isn't mistaken for this one's, and that a shape keeps the marks that you passed up. So is all that the page does: when it offers the button, what it says was left out, letting go, keeping the slider and bringing the tree into view.

**Buds wake according to their light and the tips still suppressing them.**

- Proved: in spring and summer, side shoots come from just those buds whose light is at least 40 more than the hold on them, and those buds are used up. No bud is lost otherwise, unless its shoot goes, and nothing sprouts in autumn or winter. Only tips beyond a bud hold it back, none wakes under its own tip or in less than 40% light, and one with that much light and no tip beyond it is always due to wake. In spring and summer, a tip moves on to a new shoot just when it has 60% light and room, and otherwise stays for as long as its shoot does.
- Only tested: how fast a hold fades, whether a tip has room, the length and direction of new shoots, that a fallen side shoot leaves a bud, and that a cut never sends a waking bud back to sleep.

**Foliage thickens the wood that feeds it.**

- Proved: each autumn, every length of wood that's leafy, or has a leafy shoot beyond it, gets thicker. The gain depends only on how many such shoots there are, its own thickness and the feed. No other wood thickens, none does in another season, and none ever thins.
- Only tested: the size of the gain, and that more leaves or richer feed never add less.

**Shaded twigs weaken.**

- Proved: in every season, a shoot in less than 44% light loses vigor until it has none, and any other gains it until it's full. Only a spent, unscarred shoot falls, and only in winter. After that, every spent shoot that's left is the base, has a scar or bears another shoot.
- Only tested: how much vigor is lost or gained.

**Scars stay.**

- Proved: nothing but a cut can add a scar to a tree or take one away, and it only takes those on the branch that goes. That's claimed of every method that changes a tree, so it binds later ones too. However many seasons pass, scarred wood stays on the tree. A wire's marks outlast every season and later wire, for as long as their shoot does.
- Only tested: that scars and marks are drawn, and how much wood has to swell to be marked.

**A wire only bends.**

- Proved: wiring changes nothing but the turns and wires of that branch's unwired shoots, and never the base. A branch with no wire always takes one, and so does each in a plan whose mark isn't idle. A wire comes off after exactly four seasons, and no season moves any wood.
- Only tested: which way and how far it bends, which shoots share the bend, and that a plan's wires go on outermost first.

**Seasons pass as you return, and the gallery has what you passed up.**

- Proved: a return brings one season for each whole six hours since the time was last saved, counting the hours that were left over, up to twelve. It never brings more. Saving the time while you stay keeps the hours left over and adds nothing to them, and a new tree starts with none.
- Proved: it brings fewer in just two cases. A return that looks like a change of tabs brings no season. Setting the clock back brings none either, and that much is taken off the clock's next jump forward by as much or more, which may be a real absence.
- Proved: a plan's shape is the tree that would have grown from it in three years, and it keeps the tree as it stood.
- Proved: planting a new tree only replaces yours after the gallery has reported saving it.
- Only tested: that this report is true, and is of the tree that's still in the pot. So is which shapes are hung and taken down, their order, which branches each shows marked, and that none replaces another. test/loading.mjs compares a keeper who decides and plants while the gallery is loading with one who waits.
- Only tested: that the page knows when you come and go, and saves the time then and while you stay. away.tests plays runs of stays and absences in two tabs, against a plain sum of the time away. A page test has no step for losing just the focus, so test/window.mjs tries that on the built site. It also watches all that the gallery says as it's read, and passes up, marks again and carries out a plan that marks every branch of an old tree.

**The pictures show the tree that you have.**

- Only tested: that wood below the soil can be seen, that every dialog opens at its top, and that every picture comes back after the browser restarts its graphics, which test/graphics.mjs makes Chromium do.

## The code

It's all in site/src.

- rules/ has the tree, its growth and its futures, with all of the proofs and no page. Start with tree.stet, growth.stet, plan.stet and garden.stet. saves.stet says how the garden is saved.
- paint/ draws on a canvas.
- bench.stet, preview.stet and gallery.stet have the page's state, and views/ shows it.

It uses Stet's look, icons, dialogs, toasts and shortcuts. These parts might have fitted, and were left out:

- extra/zoomable and extra/gestures pan the picture on a drag, and here a drag bends a branch. Two buttons step along a branch instead, for twigs that are too small to hit.
- extra/tree_view would list hundreds of shoots that have no names. The arrow keys climb the picture itself.
- extra/data_table has columns to sort and filter. The marks are a plain list, whose order is that of their numbers on the tree.
- widgets/tabs switches between panels, and the two tools share one.
- extra/undo isn't used because a cut is meant to be final.
