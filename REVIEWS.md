# Reviews

## 2027-01-08, at 0e0b634

**No bug found.**

### What I tried

- **The figures.** I wrote a separate model of the water and the prices, and ran 1,120 drills through it and through the rules: steady gates, random plans, and following the adviser with and without slips. Every risk, cost, bill and final level agreed, over 22,400 decisions. A different search changed none of their grades.
- **All 9,999 storms.** The range of total inflow never widens from one midnight to the next, and hindsight never costs more than shut gates.
- **The replay,** in Chromium. For all twenty decisions of eight drills, with the switch off and on, the gates, warning, risk, red lines, costs and grade were right. Looking changed nothing that's saved. Each review took under 4 seconds.
- **The controls.** Held keys, keys behind a dialog or with Ctrl, a commit in the middle of a drag, drags that leave the planner, double clicks, the clock, odd storm numbers, touch, and screens from 320 to 1920 pixels wide.
- **Saving.** Reloads, two tabs that finish together, closed tabs, and full storage, which the page reports.

### For the owner to decide

None of these breaks a stated rule. The likeliest to matter comes first.

1. **A finger can't read an hour on the charts.** At 390x800 with touch, tapping or holding a chart gives no reading. A sideways drag gives one for about 15 pixels, and then loses it. In a new drill, tapping "Thu" in the row of days reads Mon 01:00. A mouse and the keyboard can read any hour.
2. **On a phone, the clock's notice covers "Commit 6 hours" and "Let it run".** At 390x800, draw four gates for Agnes's first nine watches, and let it run. "Paused, as the risk rose from 4 to 12." takes the taps on both buttons for about five seconds, unless it's dismissed.
3. **Double-clicking a storm can draw on its new plan.** At 1280x800, double-click the middle of "Storm Finn". The second click reaches the planner, so the drill starts with two gates on Wed 00:00. They show, and can be shut again.
4. **"With hindsight" is too high in six storms:** 2864, 4698, 7335, 7346, 7689 and 8942. In the other 9,993 it's exactly the cheapest of all plans. The worst is 7346, where shut gates give a review that says $1.44M. Gates of `66666666661056603000`, a digit for each watch, with a warning on Mon 00:00, cost $1.16M. This is the limited search that README.md accepts for grades.
5. **Work can be lost with no way back,** as README.md's limits say. With Bram on Wed 06:00 in one tab, press 2 in another tab that has Cora, and close both. Only Cora comes back. "Use its plan" also replaces a drawn plan for good.
6. **A first run can be rehearsed,** as the limits also say. Run Agnes with shut gates to Fri 18:00, start her again, and finish. The logbook calls the second attempt "First run".
