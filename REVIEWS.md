# Reviews

## 2027-01-08, of commit 6ebfa60
Places are in pixels from the window's top left. Each bug was seen on the page, in Chromium. None was tried on a real phone.

### What I tried
- Every choice of Rows in the three ready-made scenes on 8, 12, 20 and 30 m, and in gaps 4 to 10 cm wide. Untorn, each web had the rows asked for, or wider ones when silk was short. Three mornings left alone on each choice added up.
- 600 random sittings of 40 actions, with every tool, Rows, the slider, Next morning and changes of window. Nothing panicked, no silk hung free, no frame left the view, and she never rested with a gap in the frame or spokes unless she had run out.
- Tears at many moments, 24,000 random drawings, 31 window sizes, turning a phone, a drag that ends over the bar, and 100 wires. With storage full, the page says that it couldn't save.

### Bugs, worst first
1. **After a phone is turned, she can't build again in the gap that she has just spanned.**
   - Input: at 800 by 380, in Open air, stretch wires from (120, 40) to (300, 40) and from (120, 140) to (300, 140). Let her finish. Turn to 380 by 800, where the whole web is in view, and press Next morning.
   - Right: morning 2's web is begun between the same wires. README.md says that she can anchor a new web to what's in view, and nothing was pruned.
   - Seen: she eats the web, and morning 2 says "She needs a gap to span. Draw two or three twigs around one." New web says the same. With three random wires, turning and then New web left her with no web in 25 of 1,425 drawings.
2. **The notebook and the journal can give a spacing at which she wound nothing.**
   - Input: at 1280 by 800, in the Hazel hedge, choose 8 m and then 20 mm. After 46 seconds, when the spiral has 1.48 m of its 1.66, drag Tear through (390, 505), (890, 505), (890, 230) and (390, 230). Wait until she has eaten the web.
   - Right: 20.0 mm, since the whole spiral was wound at that. README.md and the Rows ticket promise "the spacing that she's really winding", and the journal is there to compare fine webs with coarse ones.
   - Seen: the notebook says "Rows 59.1 mm apart", though Sticky spiral stays at 0.83 m from the tear until she gives up. The journal keeps "Eaten, Hazel hedge, 1, 8.00 m, 59.1 mm". A web of 8 mm rows on 12 m did the same after four swipes.
3. **The keys 1 to 5 don't choose a tool just after a scene or Rows has been chosen, which can cost the web.**
   - Input: at 1280 by 800, choose the Old fence and wait a minute, leaving the focus on Scene. Press 4, and drag from (500, 300) to (600, 400).
   - Right: Tear is chosen and rips a hole, as it is while the slider has the focus. README.md says that the keys choose the tools, and no scene begins with a digit.
   - Seen: Twig stays chosen, so the drag draws a twig and the web blows away. Just after Rows is chosen, 4 opens the list of rows, and Twig stays chosen.
4. **She goes on saying that there's no gap once a change of window has brought one into view.**
   - Input: at 380 by 800, in Open air, stretch wires from (60, 580) to (320, 580) and from (60, 650) to (320, 650). She begins a web. Turn to 800 by 380 and reload, which leaves the wires out of sight. Turn back, and wait a minute.
   - Right: she begins a web, as she did in this same window among these same wires.
   - Seen: both wires are in view, and the notebook says "She needs a gap to span. Draw two or three twigs around one." New web gets her going, but at morning 1. Turning back after bug 1 leaves her waiting too.
5. **On a small phone, the panels cover a ready-made frame.**
   - Input: open the page at 568 by 320 on a touch screen.
   - Right: README.md says that the frame is clear of the tools, the hint and the notebook.
   - Seen: in all three scenes, all three lie over the frame. In the hedge, the bar hides the bottom of the spiral and the spider on it. It's much the same at 640 by 320. The notebook covers part of all three frames at 320 by 568, and of the Narrow fork's at 320 by 640, which is one of the Rows ticket's sizes.

### For the owner to decide
README.md names each of these gaps.
- **Should a fine patch be allowed to coarsen the rest of the spiral?** At 1280 by 800, as the page opens, drag Tear through (390, 230), (890, 230), (390, 505) and (890, 505). The rows go from 3.8 to 5.7 mm. In a copy that only lays the coarsest patch, she finished at 3.8 mm with over 1.5 m left. The rule is that she widens only when she couldn't otherwise finish.
- **Should 20 mm mean 20 mm on average?** In the hedge, rows of "20.0 mm" lie 13 to 30 mm apart along the spokes, and 23.5 on average. At "8.0 mm" it's 5 to 12, and 8.7 on average.
- **Should she keep a quarter back even when that denies the rows asked for?** In the hedge on 8 m, 5, 8 and 12 mm all give the same 17.4 mm web. On 12 m, 5 mm gives 7.7, with 1.66 m unspent. Rows still shows what was asked, and nothing on the page says why the two differ.
- **Should room be kept for a touch screen's taller buttons?** At 800 by 380 by touch, the hint's box lies over the frame in all three scenes.
- **Should a reload bring drawings into view?** It isn't only a narrower window that hides them. Those drawn low on an upright phone are out of sight when it's opened sideways, as in bug 4.
- **Is 8 mm a hard limit for a twig inside the frame?** A few of the random drawings passed it, by 2.5 mm at most. For the worst, choose the Old fence at 1280 by 800, drag Gap from (330, 190) to (960, 390) and from (280, 520) to (1200, 220), then draw twigs from (450, 230) to (290, 680) and from (1200, 270) to (640, 670). It didn't show in the picture, where the frame bows inward.
