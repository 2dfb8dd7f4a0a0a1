# Reviews

## 2027-01-08, of commit 6ebfa60
Places are in pixels from the window's top left. Each bug was seen on the page, in Chromium. None was tried on a real phone.

### What I tried
- Every choice of Rows in the three ready-made scenes on 8, 12, 20 and 30 m, and in gaps 4 to 10 cm wide. Untorn, each web had the rows asked for, or wider ones when silk was short. Three mornings left alone on each choice added up.
- 600 random sittings of 40 actions, with every tool, Rows, the slider, Next morning and changes of window. Nothing panicked, no silk hung free, no frame left the view, and she never rested with a gap in the frame or spokes unless she had run out.
- Tears at many moments, 24,000 random drawings, 31 window sizes, turning a phone, a drag that ends over the bar, and 100 wires. With storage full, the page says that it couldn't save.

### Bugs, worst first
1. **After a phone is turned, she can't build again in the gap that she has just spanned.**
   - Input: at 800 by 380, in Open air, stretch wires from (120, 40) to (300, 40) and from (120, 140) to (300, 140). Let her finish. Turn to 380 by 800, where the whole web is in view, and press Next morning.
   - Right: morning 2's web is begun between the same wires. README.md says that she can anchor a new web to what's in view, and nothing was pruned.
   - Seen: she eats the web, and morning 2 says "She needs a gap to span. Draw two or three twigs around one." New web says the same. With three random wires, turning and then New web left her with no web in 25 of 1,425 drawings.
2. **The notebook and the journal can give a spacing at which she wound nothing.**
   - Input: at 1280 by 800, in the Hazel hedge, choose 8 m and then 20 mm. After 46 seconds, when the spiral has 1.48 m of its 1.66, drag Tear through (390, 505), (890, 505), (890, 230) and (390, 230). Wait until she has eaten the web.
   - Right: 20.0 mm, since the whole spiral was wound at that. README.md and the Rows ticket promise "the spacing that she's really winding", and the journal is there to compare fine webs with coarse ones.
   - Seen: the notebook says "Rows 59.1 mm apart", though Sticky spiral stays at 0.83 m from the tear until she gives up. The journal keeps "Eaten, Hazel hedge, 1, 8.00 m, 59.1 mm". A web of 8 mm rows on 12 m did the same after four swipes.
3. **The keys 1 to 5 don't choose a tool just after a scene or Rows has been chosen, which can cost the web.**
   - Input: at 1280 by 800, choose the Old fence and wait a minute, leaving the focus on Scene. Press 4, and drag from (500, 300) to (600, 400).
   - Right: Tear is chosen and rips a hole, as it is while the slider has the focus. README.md says that the keys choose the tools, and no scene begins with a digit.
   - Seen: Twig stays chosen, so the drag draws a twig and the web blows away. Just after Rows is chosen, 4 opens the list of rows, and Twig stays chosen.
4. **She goes on saying that there's no gap once a change of window has brought one into view.**
   - Input: at 380 by 800, in Open air, stretch wires from (60, 580) to (320, 580) and from (60, 650) to (320, 650). She begins a web. Turn to 800 by 380 and reload, which leaves the wires out of sight. Turn back, and wait a minute.
   - Right: she begins a web, as she did in this same window among these same wires.
   - Seen: both wires are in view, and the notebook says "She needs a gap to span. Draw two or three twigs around one." New web gets her going, but at morning 1. Turning back after bug 1 leaves her waiting too.
5. **On a small phone, the panels cover a ready-made frame.**
   - Input: open the page at 568 by 320 on a touch screen.
   - Right: README.md says that the frame is clear of the tools, the hint and the notebook.
   - Seen: in all three scenes, all three lie over the frame. In the hedge, the bar hides the bottom of the spiral and the spider on it. It's much the same at 640 by 320. The notebook covers part of all three frames at 320 by 568, and of the Narrow fork's at 320 by 640, which is one of the Rows ticket's sizes.

### For the owner to decide
README.md names each of these gaps.
- **Should a fine patch be allowed to coarsen the rest of the spiral?** At 1280 by 800, as the page opens, drag Tear through (390, 230), (890, 230), (390, 505) and (890, 505). The rows go from 3.8 to 5.7 mm. In a copy that only lays the coarsest patch, she finished at 3.8 mm with over 1.5 m left. The rule is that she widens only when she couldn't otherwise finish.
- **Should 20 mm mean 20 mm on average?** In the hedge, rows of "20.0 mm" lie 13 to 30 mm apart along the spokes, and 23.5 on average. At "8.0 mm" it's 5 to 12, and 8.7 on average.
- **Should she keep a quarter back even when that denies the rows asked for?** In the hedge on 8 m, 5, 8 and 12 mm all give the same 17.4 mm web. On 12 m, 5 mm gives 7.7, with 1.66 m unspent. Rows still shows what was asked, and nothing on the page says why the two differ.
- **Should room be kept for a touch screen's taller buttons?** At 800 by 380 by touch, the hint's box lies over the frame in all three scenes.
- **Should a reload bring drawings into view?** It isn't only a narrower window that hides them. Those drawn low on an upright phone are out of sight when it's opened sideways, as in bug 4.
- **Is 8 mm a hard limit for a twig inside the frame?** A few of the random drawings passed it, by 2.5 mm at most. For the worst, choose the Old fence at 1280 by 800, drag Gap from (330, 190) to (960, 390) and from (280, 520) to (1200, 220), then draw twigs from (450, 230) to (290, 680) and from (1200, 270) to (640, 670). It didn't show in the picture, where the frame bows inward.

## 2027-01-08, a second look, of commit 4c68ce4
The code is the same as above, so those bugs still stand and aren't repeated. Each bug below was seen on the page, in Chromium, and none on a real phone.

### What I tried
- Which gap she takes when there are two, circles of eight sizes, narrow gaps at any angle, and very large gaps on 8 m. Every gap of 5.5 by 12 cm, and every square of 9 cm, was spanned.
- Whether she finishes. In 3,000 random drawings, no untorn web kept any scaffold or ran out. In thousands of torn webs, mostly on short silk, she never gave up with enough left for the threads that she had skipped. Twelve sittings in the hedge, left alone for 50 minutes each, had no panic. A web of 20 mm rows on 30 m outlasts that, and is eaten after 87.
- The ready-made scenes in 342 window sizes, where each got a web, and against the real layout in over 200.
- Losing the GPU, also with the journal open. An interrupted touch. Pressing the picture while the list of rows is open, which does no harm.
- Storage that fills and is freed, a tab that missed another's save, and pruning after another tab has drawn. No drawing was lost by any of these.
- Drawing and pruning up to 121 twigs, timed in the built page.

### Bugs, worst first
1. **While the GPU is away, the tools still act on a picture that can't be seen, and can erase saved drawings.**
   - Input: at 1280 by 800, stretch a wire from (1100, 300) to (1200, 300), and choose Prune. Take the GPU away with `tab.lose_gpu()`, as a long sleep may. Three seconds later the page is black, and says only "This page needs WebGPU." Drag from (1150, 250) to (1150, 350), and wait for the picture.
   - Right: the wire is still there. No twig and no tool was showing, the owner has settled that the browser keeps the drawings, and there's no undo.
   - Seen: the wire is gone from storage. With Twig, which the page opens on, a drag from (500, 300) to (700, 400) on the black page saves a twig and blows the web away.
2. **One swipe of Prune through a crowded scene freezes the page for about a minute.**
   - Input: at 1280 by 800, in the Hazel hedge, draw 121 twigs from (x, 20) to (x, 700), for x from 40 to 1240 by 10. Drag Prune from (10, 400) to (1270, 400), in moves of 60 pixels.
   - Right: a second or two. Drawing the last twig, and looking for a gap among them all, takes under a second. Drawings build up from one visit to the next, and Prune is the only way to clear them.
   - Seen: 45 to 51 seconds, with a frame only every two or three. With 31 such twigs it took 5 seconds, and with 61 it took 12. Random zigzags of five strokes across the window are worse: 35 to 47 seconds for 60 of them, and 72 for 100, with single frames of up to 10. These are times in the page's script, with the GPU's drawing turned off.
3. **She keeps to a small gap in the middle, though one that's twice as large is beside it.**
   - Input: at 1280 by 800, in Open air, make a square of four wires with corners at (510, 250) and (770, 510). Then stretch wires from (770, 230) to (1250, 230) and from (770, 530) to (1250, 530).
   - Right: she moves to the new gap, which is both wider and taller, and clear of the panels. README.md says that she moves for a clearly larger frame, and "takes the roomiest that she sees". Liking the middle would be fair between gaps that are alike, but these aren't.
   - Seen: she stays in a frame of 101 square centimeters, and New web puts her there again. Tapping the new gap with Gap gives a frame of 216.
4. **On a desktop too, the notebook can cover the Narrow fork's web.**
   - Input: at 960 by 950, which is about half of a 1920 by 1080 screen, choose the Narrow fork.
   - Right: the frame is clear of the notebook. README.md only excepts small phones.
   - Seen: the notebook hides the upper left of the frame, the rows there, and the spider as she winds them. The frame was covered at 16 of 54 sizes from 901 by 760 to 1000 by 950, all of them nearly square.
5. **After an interrupted touch, the slider shows a supply that she isn't given.**
   - Input: at 380 by 800 on a touch screen, slide Silk to 8 m, and have the touch interrupted before the finger lifts (`tab.cancel_touch()`), as a call would. Then choose 8 mm in Rows.
   - Right: either the slider goes back to 20 m, or the web has 8 m. The Rows ticket says that changing Rows "begins morning 1 on the slider's supply".
   - Seen: the slider says 8 m, and the new web has "Supply 20.00 m". Choosing the Old fence gives 20.00 m again. New web then gives 8.00 m. Held sideways, a phone's notebook has no Supply to show the difference.
6. **The journal can keep a web with no tears and meters of torn silk.**
   - Input: at 1280 by 800, as the page opens, drag Tear from (400, 300) to (900, 400), and press New web 0.7 seconds later.
   - Right: 1 tear, as it gives after a full second.
   - Seen: the row has Tears 0, and Torn away 1.92 m. This needs a quick hand.

### For the owner to decide
- **Should circling a gap give a web that fills it?** In the Old fence at 1280 by 800, a circle of radius 300 around (640, 355) takes in nearly the whole gap. She builds a narrow strip between the wires, of 206 square centimeters, where she has 530 with no mark. Circles of radius 250 and 350 give 382 and 434, so the size of the circle doesn't tell you the size of the web.
- **Should choosing a scene bring its drawings into view?** This adds to the question about a reload above, since they can go out of sight in the very window that they were drawn in, which README.md doesn't say. At 380 by 800, in Open air, stretch wires from (60, 580) to (320, 580) and from (60, 650) to (320, 650). Turn to 800 by 380, and stretch one from (600, 270) to (780, 270). Choose another scene and come back. The new wire is below the window, and she says that she needs a gap.
