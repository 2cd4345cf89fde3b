# Reservoir Before the Storm

This is a flood console for a trainee dam operator. Your reservoir is 95% full, there's a town downstream, and a storm is three days away. If you release too little, the dam spills into the town. If you release too much, the summer's water is gone. You decide with twenty forecasts that disagree, and afterward each decision is judged by what you knew at the time. The valley, its weather and its prices are all made up.

## Starting it

Run `stet run --watch` in this folder, and open http://127.0.0.1:8080. The page runs wholly in the browser, so `stet release` writes a site to site/dist that needs no server of its own. It's written in Stet, whose pages are experimental, and it has been tried only in Chromium.

## Running a drill

A drill is one run through one storm, from Monday to the end of Friday. It's divided into twenty *watches* of six hours each. In each watch you set the gates once, and you may warn the town.

1. **Draw a plan.** Drag across the gate plan to open from 0 to 6 gates in each watch. To plan a warning, pick a watch in the row under the gates. The page runs your plan through all twenty forecasts, and the number that flood the town is the *risk*. There's an adviser, if you want one.
2. **Commit a watch.** That runs six hours of the real storm, and brings new forecasts. You can then redraw the rest of the plan. "Let it run" starts a clock that commits for you.
3. **Read the review.** After the last watch, it weighs flooding against lost water and false alarms, and grades each decision. Its *replay* shows any decision beside the forecasts that you had then. Sound calls can end badly, and poor ones can get lucky.

"Choose a storm" starts another drill. There are 9,999 numbered storms, and six of them have names.

### An example

1. Click "Choose a storm", and then "Storm Agnes". With every gate shut, the risk is 18 of 20.
2. Switch on "Ask the adviser". It says, "Open 4 gates now. Warn the town on Wed 18:00. Its plan floods the town in 7 of 20, and costs $1.85M on average. That's $6.49M less than yours."
3. In each of the twenty watches, click "Use its plan" and then "Commit 6 hours".
4. The review says "Sound calls, and they paid off" and "The warning was a false alarm, and cost $120k." Its four bars show that the storm cost you $120k, and the adviser $120k. With the gates left shut it would have cost $15.75M, and with hindsight $0.

### The keys and the pointer

The keys 0 to 6 set this watch's gates, W sets or clears its warning, C commits it, and R runs or pauses the clock. In the warning's row, a click or Enter places or removes the warning, and a drag or the left and right arrows move it. To read an hour on the charts, point at it, or Tab to the row of days and use the arrow keys.

## The rules, and which are proved

Each part below says what's proved and what's only tested. The proofs cover the calculations, but they don't say that a calculation always finishes. Everything between those calculations and you is only tested, including that each screen shows the right figures for the right moment.

### The water

Water is counted in whole megaliters (ML). The reservoir holds 120,000 and starts with 114,000, and each open gate passes 200 an hour (ML/h). A side river joins below the dam, and whatever the dam lets go reaches the town in the same hour. The town floods when release, spill and side river together are above 1,400 ML/h, and not at it.

These are proved:

- Stored water is the starting amount, plus inflow, minus everything released or spilled, in the real storm and in every forecast. The gates pass just what was asked unless the reservoir runs dry, and only a full reservoir spills.
- The risk is the exact count of forecasts that flood the town in an hour that's still to come. Each of the twenty is run through your plan, starting from what has really happened.
- A committed watch keeps the gates that were committed. If a save says otherwise, the commits win, and the rest of its plan is kept.

### The forecasts

It's proved that no forecast is issued early, or rewritten later. These are only tested:

- The forecasts are honest. They narrow from day to day, they miss the true storm by about as much as their spread suggests, and none of the twenty is a better clue to it than another. So the forecasters' made-up beliefs don't give the true storm away.
- The six named storms, and the last numbered one, stay the same from one version to the next.

### The warning

A plan may hold one warning, at the start of any watch that hasn't been committed. These are proved:

- Committing its watch gives the warning, unless the town has already been warned or flooded. No later commit moves it or calls it off, and one that it's too late to give is dropped.
- A warning moves no water. With the same gates, the levels, the flows and the risk are the same.

It's only tested that the page lets no warning be placed or moved once the town has been warned or flooded.

### The costs

These are proved:

- A flood costs $1M once, and $400 for each ML over the banks.
- If the town floods, the warning is free, and each hour of notice, up to ten, takes $50,000 off that $1M. The notice is the whole hours from the warning to the start of the first hour that floods. So warning, or warning earlier, never makes a flood dearer.
- If the town stays dry all week, a warning is a false alarm, and costs $2,000 for each hour from the warning to the end.
- Summer water costs $200 for each ML that's missing from the starting amount at the end.
- A plan's cost is the exact average over its forecasts, with its warning. A flood that's over stays in that cost, and the damage that's "already done" is the cost of the flooding so far.

It's only tested that the page shows the average of false alarms beside the other two until the town has flooded, after which there can't be one. From then on it shows the damage that's already done, as of the watch on the screen.

### The adviser

A *decision* is one watch's gates, and whether the town is warned in it. The adviser has a shortlist with a plan for each decision that you could make now. These are proved:

- Advice uses only the forecasts issued so far, and never the true storm. Two drills with the same past, whose forecasters now believe the same, get the same advice however their storms turn out.
- The adviser's risk and cost are those that you would get with its plan, from the real reservoir and the latest forecasts.
- It advises the cheapest plan on its shortlist, and none of those would be cheaper with another's later gates.
- No other warning would make the advised gates cheaper. At equal cost, the advice is no warning, or else the earlier one.

It's only tested that the shortlist's plans are good, and every grade depends on that. In some made-up endings of three watches, they're as cheap as the best of all plans. In 36 watches from the named storms, a much longer search changes no grade.

### The grades

To grade a decision, the review follows it with the best plan that can be found, which may warn later, and compares that with the adviser's plan. The adviser doesn't reckon on forecasts improving, so an early wait is sound while there's still time to make up for it. These are proved:

- A decision is judged by what was known at the time. The same plan, with the same past and the same forecasters' beliefs, gets the same grade whatever came later.
- A decision is sound just when it adds at most $50k to the average cost over its forecasts. So doing what was advised is always sound, and so is a plan that's as cheap. Any other decision is marked down.
- A marked-down decision is blamed on the warning just when the opposite choice about warning, with the same gates, would have been sound. It "shouldn't have warned" only if you warned then, and "should have warned" only if you could have and didn't.
- Otherwise it "held too much", only if you opened fewer gates than the adviser, or "released too much", only if you opened more.

### The verdict

The review's headline has two halves. One goes by the decisions that were marked down, and the other by the real cost, which counts flooding, summer water and a false alarm.

| Marked-down decisions | Real cost at most $500k | Real cost over $500k |
|-|-|-|
| None | Sound calls, and they paid off | Sound calls, and hard luck |
| Some, adding at most $500k in all | Room to improve, and it ended well | Room to improve, and it ended badly |
| Some, adding more | You got away with it | Costly calls, and it showed |

These are proved:

- The verdict follows this table, and its headline says "Sound calls" exactly when no decision was marked down.
- Any flood costs more than $500k, however early the warning, so it never counts as ending well.
- The side river is never blamed for more flooding than any gate plan would have caused in that storm. Its share is all of its real flow above 1,400 ML/h.

These are only tested:

- The rest of each headline is worded as the table has it.
- If the side river topped the banks by itself, the review says that no gate plan could have kept the town dry. Nothing tells of this before the review.
- The review says what came of the warning, and tells all of the notice, even beyond ten hours.
- It compares your cost with the adviser's own run, with gates left shut and with hindsight. The adviser and hindsight may warn, and "Gates left shut" doesn't.

### The replay

The replay shows your plan as it stood at a decision, with a bar for what each number of gates would have cost. Just above its planner is the switch "Show the adviser's plan", which shows what the adviser proposed at that decision, whether or not you asked.

It's proved that this plan has the gates, warning, risk and costs that the adviser would have quoted then. It starts from what you had really done, so the earlier watches keep the gates that you committed, and a warning that you had given stays. These are only tested:

- Your own bar has your own choice about warning, and each other bar has the better choice.
- The switch is off whenever a review opens, and stays as you set it from one decision to the next. It isn't saved, and looking changes no drill, grade, save or logbook.
- While it's on, the planner, the forecast lines, their captions and readings, the risk and the average costs are all for the adviser's plan. The gates that you had committed are gray, and the adviser's own are pink and striped.
- The white line of what really happened, the verdict, the grades and the panel that judges the decision don't change with the switch.

### Saving

These are only tested:

- Each tab keeps its own drill across a reload. A new tab takes up the drill that was last changed, even if that one's tab has been closed.
- A warning is saved with its plan, and a planned one counts as unfinished work. A save from before there were warnings opens with none.
- The browser keeps a *logbook* of each finished storm's first and best cost.

As the page runs, it checks that a typed or saved storm number, and a saved plan and warning, are in range. A save that isn't gives a fresh drill.

### The controls

It's proved that once a finger's stroke has been judged a drag or a scroll, it stays so. Judging it, acting on it and the rest of these rules are only tested. A test can't use a pen or make the page coast, so a coasting page was tried by hand, and a pen wasn't tried.

- On the planner and in the warning's row, the way that a finger or a pen sets off decides what it does.
  - If it sets off up or down, it scrolls the page, and never changes the plan or the warning.
  - If it sets off sideways, it draws, or drags the warning, wherever it goes next. A diagonal start may go either way, but never both.
  - Until it has gone ten pixels, it's a tap, which counts once the finger lifts. If it's interrupted by then, it changes nothing. Nor does one that only stops the page from coasting after a swipe.
  - Two fingers never paint the watches between them. A mouse draws as soon as it's pressed, in any direction.
- While the clock runs, a commit that raises the risk pauses it with a notice, whether the clock, the button or C made it. Any other commit leaves it running, and so does redrawing the plan. With the clock paused, a commit gives no notice.
- A tooltip goes away when the forecasts or the plan on the screen change. It comes back, with what's true now, when the pointer or Tab comes to its bar again.
- In a window up to 960 pixels wide, the controls ride over the page, and repeat the risk beside the gates. Whatever Tab reaches comes into view above them.
- From 320 pixels up, every chart's caption and reading shows whole, on two lines if need be. The planner and the replay's switch stay put when a reading changes.

## Limits

- The adviser's search isn't exhaustive, so you can sometimes beat it, and it says so. For the same reason a grade can be wrong, as 6 of 27,531 were when measured against a longer search in forty other storms. Hindsight uses the same search, so in a few storms it misses the cheapest plan.
- Sound decisions can add up, since each may cost as much as $50k more than the advice. The result can still be called hard luck.
- A storm's first run is the first that was finished, since the logbook is your own record. So you can watch the storm until Friday, start again, and log a perfect first run.
- Nothing more is kept or undone. "Use its plan" replaces a drawn plan with no undo. Starting a storm drops a finished review, apart from its cost. If several tabs are closed, only the drill that was last changed comes back.
- A double click on a storm can draw on its new plan.
- A finger can't read an hour on the charts.
- In a narrow window, the clock's notice covers its buttons for about five seconds.
- A phone's window that's under 320 pixels high has no room for a whole column of the planner above the controls.
- Any scroll hides a tooltip. So if Tab has to scroll the page to reach a bar, that bar's tooltip waits until Tab comes to it again.
- Forced colors, as in Windows' high contrast, hide the gates and the risk's bars.
- The letter keys do nothing on a Russian layout.

## The code

`stet prove` proves the claims, and `stet test` runs the tests. Many of those run in Chromium and take a while, so name a file as you work, as in `stet test site/src/clock.tests`.

- site/src/rules has the calculations, with no vars or views. Start with dam.stet, ledger.stet and briefing.stet. For the adviser, decision.stet lists the decisions, search.stet finds a plan for each, and pricing.stet says what a plan costs with its best warning.
- package.stet has the compiler keep the storm hidden. Only drill.stet may use the storm's module, only the session and the debrief may run a drill forward, and only the debrief may ask for the side river's share of a flood.
- site/src/session.stet has the drill in progress and its clock, and saving.stet has what's kept in the browser.
- site/src/views has the screens, with their styles beside them. desk.stet is where a drill is run, debrief.stet is the review, and stroke.stet has the rule for a finger.
- A module's tests are beside it. Those that cut across modules are named for their subject, in drills.tests, clock.tests, views/layout.tests and views/tooltips.tests. The tests share their storms and drills in rules/samples.tests, and their steps on the page in driving.tests.
- The spec functions, the figures that claims write out, and the tests' own models of the water and the prices are copies on purpose. Keep them apart from the code that they check, so that one slip can't change both.

The page uses Stet's look, icons, dialog, tabs, toasts, tooltips and shortcuts. It leaves out extra/data_table, since the decisions and costs read better as a timeline and bars than as a table. It leaves out extra/panes and zoomable, since the charts share one fixed axis of time, and extra/undo, since a release can't be called back. The warning's row is plain buttons, since it can hold no warning at all, which a slider can't. The charts are plain SVG.
