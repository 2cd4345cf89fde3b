# Reservoir Before the Storm

A flood console for a trainee dam operator. The reservoir is 95% full, there's a town downstream, and a storm is three days away. Release too little and the dam spills into the town. Release too much and the summer's water is gone. The valley, its weather and its prices are all made up.

1. Drag across the gate plan. The page runs it through twenty forecasts, adds the side river, and counts those that flood the town. Pick a watch in the row under the gates to plan a warning to the town.
2. Commit six hours at a time, or let the clock run until the risk rises. Each commit brings new forecasts, which narrow as the rain nears. There's an adviser, if you want one.
3. After five days, the review weighs flooding against lost water and false alarms, and replays each decision beside the forecasts that you had then. A switch shows the adviser's plan in place of yours. Sound calls can end badly, and poor ones can get lucky. If the side river topped the banks by itself, the review says that no gate plan could have kept the town dry.

The keys 0 to 6 set the gates, W sets or clears this watch's warning, C commits, and R runs or pauses. In the warning's row, a click or Enter places or removes it, and a drag or the arrow keys move it. Point at the charts to read an hour, or Tab to the row of days and use the arrow keys. There are 9,999 numbered storms, and six of them have names. Each tab keeps its own drill across a reload, and a new tab takes up the drill that was last changed, even if that one's tab has been closed. The browser also keeps each finished storm's first and best cost.

    stet run --watch    # serves it at http://127.0.0.1:8080
    stet test           # runs the tests, some of them in Chromium
    stet prove          # proves the claims
    stet release        # writes the site to site/dist

It's written in Stet, whose pages are experimental, and has been tried only in Chromium. It needs no server.

## Limits

- A storm's first run is the first that was finished, since the logbook is the trainee's own record. So someone can watch the storm until Friday, start again, and log a perfect first run.
- Nothing more is kept or undone. "Use its plan" replaces a drawn plan with no undo. Starting a storm drops a finished review, apart from its cost. If several tabs are closed, only the drill that was last changed comes back.
- Any scroll hides a tooltip. So if Tab has to scroll the page to reach a bar, that bar's tooltip waits until Tab comes to it again.
- A phone's window that's under 320 pixels high has no room for a whole column of the planner above the controls.
- The adviser's search isn't exhaustive, so you can sometimes beat it, and it says so. For the same reason a grade can be wrong, as 6 of 27,531 were when measured against a longer search in forty other storms.

## The rules that it keeps

The proofs cover the calculations, which are in site/src/rules. They don't say that a calculation always finishes. Everything between those calculations and the trainee is only tested: the controls, the clock, saving, and that each screen shows the right figures for the right moment.

A *watch* is six hours, and a drill has twenty. Water is counted in whole megaliters (ML). The prices and the verdict's table are in the next two sections.

These are proved, except where they say otherwise.

**The water**

- **Stored water is the starting amount, plus inflow, minus everything released or spilled,** in the real storm and in every forecast. The gates pass just what was asked unless the reservoir runs dry, and only a full reservoir spills.
- **The stated risk is the exact count of forecasts that flood the town.** Each of the twenty is run through the plan, starting from what has really happened. It counts if release, spill and side river together top the banks in an hour that's still to come.
- **A committed watch keeps the gates that were committed.** If a save says otherwise, the commits win, and the rest of its plan is kept.
- **The side river is never blamed for more flooding than any gate plan would have caused in that storm.** Its share is all of its real flow above 1,400 ML/h. That nothing tells of this before the review is only tested.

**The costs and the warning**

- **Costs follow the prices.** A plan's cost is the exact average over its forecasts, with its warning. The damage that's "already done" is the cost of the flooding so far.
- **A warning moves no water.** With the same gates, the levels, the flows and the risk are the same.
- **Warning, or warning earlier, never makes a flood dearer.**
- **Committing its watch gives a warning,** unless the town has already been warned or flooded. No later commit moves it or calls it off. One that it's too late to give is dropped.

**The adviser**

- **Advice uses only the forecasts issued so far, and never the true storm.** Two drills with the same past, whose forecasters now believe the same, get the same advice however their storms turn out. No forecast is issued early, or rewritten later. That the forecasters' made-up beliefs don't give the true storm away is only tested.
- **The adviser's risk and cost are those that the trainee would get with its plan.** They come from the real reservoir and the latest forecasts.
- **It advises the cheapest plan on its shortlist.** That has a plan for each number of gates to open now, with and without warning now if the town can still be warned. None would be cheaper with another's later gates. That the shortlist is a good one is only tested.
- **No other warning would make the advised gates cheaper.** At equal cost, the advice is no warning, or else the earlier one.

**The review**

- **A decision is judged by what was known at the time.** The same plan, with the same past and the same forecasters' beliefs, gets the same grade whatever came later.
- **A decision is sound just when it adds at most $50k to the average cost.** That compares the adviser's plan with the best that was found to follow the decision. So doing what was advised is always sound, and so is a plan that's as cheap.
- **A marked-down decision is blamed for what she really did.** It's blamed on the warning just when the opposite choice, with the same gates, comes within that $50k. It "shouldn't have warned" only if she warned then, and "should have warned" only if she could have and didn't. It "held too much" only if she opened fewer gates than the adviser, and "released too much" only if she opened more.
- **The headline says "Sound calls" exactly when no decision was marked down.** The verdict follows its table, and a flood never counts as ending well, however early the warning. The rest of each headline's wording is only tested.
- **The replay gives the adviser's plan the gates, warning, risk and costs that it would have quoted at that decision,** after the gates that she had committed. That looking at it changes no drill, grade, save or logbook is only tested.

Also only tested:

- The forecasts are honest. They narrow from day to day, they miss the true storm by about as much as their spread suggests, and none of the twenty is a better clue to it than another.
- The six named storms, and the last numbered one, stay the same from one version to the next.
- The adviser's plans are good, and every grade depends on that. In some made-up endings of three watches, they're as cheap as the best of all plans. In 36 watches from the named storms, a much longer search changes no grade.
- The review's sentence on the warning, and its comparisons with the adviser's own run, with shut gates and with hindsight. Hindsight uses the adviser's search, so in a few storms it misses the cheapest plan.

Checked as the page runs: a typed or saved storm number, and a saved plan and warning, have to be in range. A save that isn't gives a fresh drill.

## What the brief left open

- The gates are set once in each watch of six hours. Released water reaches the town in the same hour.
- The town floods above 1,400 ML/h, and not at it. A flood that's over stays in the cost, but not in the risk. So once the town has flooded, the average flood damage also says how much is "already done", as of the watch that's shown.
- Flooding costs $1M once, and $400 for each ML over the banks. Each ML that's missing from the starting amount at the end costs $200.
- A decision is one committed watch's gates, and whether the town was warned in it, followed by the best plan that can be found, which may warn later. It's sound if that adds at most $50k to the average cost over its forecasts. One that's marked down "should have warned" or "shouldn't have warned" if the opposite choice, with the same gates, would have been sound. Otherwise it "held too much" or "released too much". The adviser doesn't reckon on forecasts improving, so an early wait is sound while there's still time to make up for it.
- The verdict has two halves: the decisions that were marked down, and the real cost, which counts flooding, summer water and a false alarm. Any flood costs more than $500k, however early the warning.

| Marked-down decisions | Real cost at most $500k | Real cost over $500k |
|-|-|-|
| None | Sound calls, and they paid off | Sound calls, and hard luck |
| Some, adding at most $500k in all | Room to improve, and it ended well | Room to improve, and it ended badly |
| Some, adding more | You got away with it | Costly calls, and it showed |

## The warning

- A plan may hold one warning, at the start of any uncommitted watch. Committing that watch gives it, and then it can't be moved or called off. Once the town has flooded, none can be placed, and one that's only planned is dropped. A warning moves no water.
- If the town floods, the warning is free. Its notice is the whole hours from the warning to the start of the first hour that floods. Each hour of notice, up to ten, takes $50,000 off the flood's $1M. The review tells all of the notice, even beyond ten hours.
- If the town stays dry all week, it's a false alarm, and costs $2,000 for each hour from the warning to the end. The average of false alarms is shown beside the other two until the town has flooded, after which there can't be one.
- The adviser plans the warning with the gates. At equal cost it prefers no warning, and then the earlier one. In the replay, her own bar has her own choice about warning, and each other opening's has the better one. In the review's comparisons, the adviser and hindsight may warn, and "Gates left shut" doesn't.
- A warning is saved with its plan, and a planned one counts as unfinished work. A save from before there were warnings opens with none.

## The adviser's plan in the replay

- The switch "Show the adviser's plan" is just above the replay's planner. It's off whenever a review opens, and stays as it was set from one decision to the next. It isn't saved, and looking changes no drill, grade, save or logbook.
- While it's on, the planner has the gates and the warning that the adviser proposed at that decision, whether or not it was asked. The forecast lines, their captions and readings, the risk and the average costs are for that plan, and the risk and costs are those that the adviser would have quoted.
- The adviser starts from what she had really done. So the watches before the decision keep the gates that she committed, in gray, and a warning that she had given stays. The adviser's own gates are pink and striped.
- The white line, the verdict, the grades and the panel that judges the decision don't change with the switch.

## The controls and what they show

It's proved that once a stroke has been judged a drag or a scroll, it stays so. Judging it, acting on it and the rest of these rules are only tested. A test can't use a pen or make the page coast, so a coasting page was tried by hand, and a pen wasn't tried.

- A tooltip goes away when the forecasts or the plan on the screen change. It comes back, with what's true now, when the pointer or Tab comes to its bar again.
- On the planner and in the warning's row, the way that a finger or a pen sets off decides what it does. Scrolling never changes the plan or the warning.
  - If it sets off up or down, it scrolls the page, and changes nothing.
  - If it sets off sideways, it draws, or drags the warning, wherever it goes next. A diagonal start may go either way, but never both.
  - Until it has gone ten pixels, it's a tap, which counts once the finger lifts. If it's interrupted by then, it changes nothing. Nor does one that only stops the page from coasting after a swipe.
  - Two fingers never paint the watches between them. A mouse draws as soon as it's pressed, in any direction.
- While the clock runs, a commit that raises the risk pauses it with a notice, whether the clock, the button or C made it. Any other commit leaves it running, and so does redrawing the plan. With the clock paused, a commit gives no notice.
- In a window up to 960 pixels wide, the controls ride over the page, and repeat the risk beside the gates. Whatever Tab reaches comes into view above them.
- From 320 pixels up, every chart's caption and reading shows whole, on two lines if need be. The planner and the replay's switch stay put when a reading changes.

## The code

- site/src/rules has the water, the storms, the adviser and the judging, with no vars or views. Start with dam.stet, ledger.stet and briefing.stet.
- package.stet has the compiler keep the storm hidden. Only drill.stet may use the storm's module, only the session and the debrief may run a drill forward, and only the debrief may ask for the side river's share of a flood.
- site/src/session.stet has the drill in progress, and saving.stet what's kept in the browser.
- site/src/views has the screens, with their styles and tests beside them. stroke.stet there tells a finger that draws from one that scrolls.

The page uses Stet's look, icons, dialog, tabs, toasts, tooltips and shortcuts. It leaves out extra/data_table, since the decisions and costs read better as a timeline and bars than as a table; extra/panes and zoomable, since the charts share one fixed axis of time; and extra/undo, since a release can't be called back. The warning's row is plain buttons, since it can hold no warning at all, which a slider can't. The charts are plain SVG.
