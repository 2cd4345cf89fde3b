# Reviews

## 2027-01-08, a second review, at d3d119d

**Two bugs, both in what's shown.** Neither changes a drill, a grade or a save. This review looked where the one below didn't.

### Bugs

1. **While the clock runs, a forecast's tooltip goes on telling the old forecast, and can call a flood safe.**
   - Input: in a new Agnes at 1280x800, press 4 and then C, seven times, and then 4 again. On Tue 18:00, click "Let it run", and at once rest the pointer on the twelfth of the risk's bars. The clock commits one watch, and pauses on Wed 00:00.
   - Right answer: "Forecast 12: the river floods the town at 2,584 ML/h, …", or else no tooltip. That's the bar's own label by then, and the forecast is one of the 14 of 20 that the risk counts.
   - What it did: the tooltip still said "Forecast 12: the river stays in its banks at 1,071 ML/h, …" twenty seconds later. It stays wrong until the pointer leaves the bar, and a bar that's reached by Tab does the same.
   - It also errs the other way. In a new Agnes, use the adviser's plan, let it run, and point at the fourteenth bar. On Tue 18:00 it still "floods the town at 1,747 ML/h", though it has been in its banks since Mon 12:00.
2. **On a very narrow screen, the replay cuts a reading off in the middle of its number.**
   - Input: at 320x700, finish Agnes with shut gates. The replay opens on Wed 12:00. Tab to the row of days, and press the right arrow 18 times.
   - Right answer: the inflow reads "Thu 06:00: 2,496 to 5,603 ML/h, really 4,103", as it does on a wider screen.
   - What it did: it showed "…, really 4", with no sign that more follows. In a window of 360 pixels, only the edge of the last digit is lost, and at 375 it all fits.

### What I tried

- **Whether the risk comes true,** in all 9,999 storms with four steady plans. Where it said N of 20, the town went on to flood within half a forecast of N times in 20, for every N.
- **The adviser,** in 5,700 drills: following it, taking the dearest sound decision, and wild gates. Nothing panicked. Its plan from the watch before beat its new one in just 2 of 114,000 watches, by at most $5,540.
- **The released site,** in Chromium. In forty drills, the logbook's bill and the grades agreed with a native build. After 1,239 random keys, strokes and runs of the clock, the desk was the same before and after each of 66 reloads.
- **The browser.** Back, with and without its cache, a restart, blocked storage, which the page reports, Enter held on Commit, Caps Lock, the number pad, and French digits. On a Russian layout, the keys for W and C do nothing.
- **Speed,** in the storms with the slowest search that I found (699, 791 and 2756). Advice took at most 0.7 seconds, and the review 4.6. With the processor slowed four times, they took 2.6 and 22.

### For the owner to decide

None of these breaks a stated rule. The likeliest to matter comes first.

1. **Leaving everything to the last sound moment is called hard luck.** Run Agnes with gates of `00000205666336650000`, a digit for each watch, and a warning on Tue 06:00. All twenty decisions are sound, and the headline is "Sound calls, and hard luck", with $3.31M beside the adviser's $120k. It isn't only luck: over 1,200 storms, always taking the dearest sound decision cost $490k a storm more than following the adviser. README.md says that an early wait is sound, but not that such decisions add up.
2. **On a phone, a swipe to scroll redraws the plan if it starts on the planner.** At 390x800, with the adviser's first plan for Agnes, one upward swipe opened 6, 6 and 2 gates on Thursday, and the page didn't move. That's saved, with no undo.
3. **A commit by hand carries the running clock past a rise in the risk.** In Agnes with four gates for the first nine watches, go to Tue 12:00, press R, and quickly press C twice. The risk goes from 4 to 12, and the clock runs on.
4. **With forced colors, as in Windows' high contrast, the planner's gates and the risk's bars vanish.** On a light theme, so does the white line of what really happened. The digits remain.
5. **In a window of 800x600, the controls hide the risk,** and Tab goes to its bars without bringing them into view. A phone repeats the risk beside the gates, but this width doesn't.

## 2027-01-08, at 0e0b634

**No bug found.**

### What I tried

- **The figures.** I wrote a separate model of the water and the prices, and ran 1,120 drills through it and through the rules: steady gates, random plans, and following the adviser with and without slips. Every risk, cost, bill and final level agreed, over 22,400 decisions. A different search changed none of their grades.
- **All 9,999 storms.** The range of total inflow never widens from one midnight to the next, and hindsight never costs more than shut gates.
- **The replay,** in Chromium. For all twenty decisions of eight drills, with the switch off and on, the gates, warning, risk, red lines, costs and grade were right. Looking changed nothing that's saved. Each review took under 4 seconds.
- **The controls.** Held keys, keys behind a dialog or with Ctrl, a commit in the middle of a drag, drags that leave the planner, double clicks, the clock, odd storm numbers, touch, and screens from 320 to 1920 pixels wide.
- **Saving.** Reloads, two tabs that finish together, closed tabs, and full storage, which the page reports.

### For the owner to decide

None of these breaks a stated rule. The likeliest to matter comes first.

1. **A finger can't read an hour on the charts.** At 390x800 with touch, tapping or holding a chart gives no reading. A sideways drag gives one for about 15 pixels, and then loses it. In a new drill, tapping "Thu" in the row of days reads Mon 01:00. A mouse and the keyboard can read any hour.
2. **On a phone, the clock's notice covers "Commit 6 hours" and "Let it run".** At 390x800, draw four gates for Agnes's first nine watches, and let it run. "Paused, as the risk rose from 4 to 12." takes the taps on both buttons for about five seconds, unless it's dismissed.
3. **Double-clicking a storm can draw on its new plan.** At 1280x800, double-click the middle of "Storm Finn". The second click reaches the planner, so the drill starts with two gates on Wed 00:00. They show, and can be shut again.
4. **"With hindsight" is too high in six storms:** 2864, 4698, 7335, 7346, 7689 and 8942. In the other 9,993 it's exactly the cheapest of all plans. The worst is 7346, where shut gates give a review that says $1.44M. Gates of `66666666661056603000`, a digit for each watch, with a warning on Mon 00:00, cost $1.16M. This is the limited search that README.md accepts for grades.
5. **Work can be lost with no way back,** as README.md's limits say. With Bram on Wed 06:00 in one tab, press 2 in another tab that has Cora, and close both. Only Cora comes back. "Use its plan" also replaces a drawn plan for good.
6. **A first run can be rehearsed,** as the limits also say. Run Agnes with shut gates to Fri 18:00, start her again, and finish. The logbook calls the second attempt "First run".
