# Reservoir Before the Storm

A flood console for a trainee dam operator. The reservoir is 95% full, there's a town downstream, and a storm is three days away. Release too little and the dam spills into the town. Release too much and the summer's water is gone. The valley, its weather and its prices are all made up.

1. Drag across the gate plan. The page runs it through twenty forecasts, adds the side river, and counts those that flood the town. Pick a watch in the row under the gates to plan a warning to the town.
2. Commit six hours at a time, or let the clock run until the risk rises. Each commit brings new forecasts, which narrow as the rain nears. There's an adviser, if you want one.
3. After five days, the review weighs flooding against lost water and false alarms, and replays each decision beside the forecasts that you had then. A switch shows the adviser's plan in place of yours. Sound calls can end badly, and poor ones can get lucky. If the side river topped the banks by itself, the review says that no gate plan could have kept the town dry.

The keys 0 to 6 set the gates, W sets or clears this watch's warning, C commits, and R runs or pauses. In the warning's row, a click or Enter places or removes it, and a drag or the arrow keys move it. Point at the charts to read an hour, or Tab to the row of days and use the arrow keys. There are 9,999 numbered storms, and six of them have names. Each tab keeps its own drill across a reload, and a new tab takes up the drill that was last changed, even if that one's tab has been closed. The browser also keeps each finished storm's first and best cost.

    stet run --watch    # serves it at http://127.0.0.1:8080
    stet test           # runs the tests, some of them in Chromium
    stet prove          # proves the claims
    stet release        # writes the site to site/dist

It's written in Stet, whose pages are experimental, and has been tried only in Chromium. It needs no server.

## Limits

- A storm's first run is the first that was finished, since the logbook is the trainee's own record. So someone can watch the storm until Friday, start again, and log a perfect first run.
- Nothing more is kept or undone. "Use its plan" replaces a drawn plan with no undo. Starting a storm drops a finished review, apart from its cost. If several tabs are closed, only the drill that was last changed comes back.
- The adviser's search isn't exhaustive, so you can sometimes beat it, and it says so. For the same reason a grade can be wrong, as 6 of 27,531 were when measured against a longer search in forty other storms.

## The rules that it keeps

The proofs are about the code in site/src/rules, and about calls that return. That the screen shows their results is only tested.

**Stored water is the starting amount, plus inflow, minus everything released or spilled.** This is proved of every ledger, real or projected, in whole megaliters. It's also proved that the gates pass just what was asked unless the reservoir runs dry, and that only a full reservoir spills.

**The stated risk is the exact count of forecasts that flood the town.** It's proved that each of the twenty is run through the plan, starting from what has really happened, and that the risk counts just those in which release, spill and side river together top the banks in an hour that's still to come.

**Advice, on the gates and on the warning, uses only the forecasts issued so far, and never the true storm.** A storm has a hidden truth, and the forecasters' guess for each watch. It's proved that a watch's forecasts can't be changed by the truth or by any other watch's guess, apart from the hours that have been measured. So two drills with the same past, and the same guess and fan around it, get the same advice. It's also proved that a drill holds no forecasts for a watch that hasn't begun, and that a commit never rewrites earlier ones. The compiler lets only drill.stet use the storm's module, and only the session and the debrief run a drill forward. The proof stops at the guesses and the fan: that they're drawn without peeking at the truth is only tested.

**A decision is judged by what was known at the time.** It's proved that the same plan and warning, with the same past and the same guess and fan, gets the same judgment in any two drills, whatever came later, and that the decision and its rivals are priced from that watch's reservoir and forecasts. That the review shows each judgment beside its own watch is only tested, for all twenty.

**The gates shown for a committed watch are those that were committed.** It's proved that every plan that a drill keeps agrees with the commits before it. If a save's plans disagree, the commits win and the rest of each plan is kept. That the planner and the replay show those gates is only tested, with random saves.

**The replay gives the adviser's plan the risk and costs that it would have quoted.** It's proved that a decision's advice is what the adviser gave in that watch, that the replay's plan has its warning and its gates from that watch on, after the gates that were committed, and that running this plan through that watch's forecasts gives the very risk and three costs that were quoted. That the switch shows that plan and those figures is only tested, for all twenty decisions. So is the rule that looking changes no drill, grade, save or logbook.

**A warning moves no water.** It's proved that two plans with the same gates have the same levels and flows in every hour, real or forecast, and the same risk.

**Warning, or warning earlier, never makes a flood dearer.** This is proved of the price of any one flood. It's also proved that committing its watch gives a warning unless the town has been warned or flooded, that no commit moves one or calls one off, and that each plan that a drill keeps has the warning that had been given, or one that still could be. That the controls keep to this, and that a save brings the warning back, is only tested.

**The flooding that's put down to the side river is never more than any gate plan would have caused in that storm.** It's proved that the figure is the sum, over the hours, of the real side river's flow above 1,400 ML/h, and that every plan floods the town by at least that much. The compiler lets no screen but the debrief ask for it. That the review gives it just when it's above zero, and that nothing tells of it before the drill is over, is only tested.

Also proved, with the figures that are given in the next two sections:

- A drill's cost follows the three prices, and a plan's cost is the exact average over its forecasts, with the warning as planned or given. The damage that's already done is the flood cost of the hours that have passed, including the $1M, less what the notice saved.
- The adviser's search prices each plan just as the operator's projection does. The risk and cost that the adviser quotes are those of its plan, from the real reservoir and the latest forecasts, and it picks the cheapest of the plans that it weighed. The search gives one plan for each opening, and a second that warns now while the town can be warned, and none would be cheaper with another's later watches. No other warning would make the advised gates cheaper, and if one costs the same, the advice is no warning or the earlier one.
- A decision is sound just when it adds at most $50k. So it's sound if it made the advised choice of gates and warning, or if its plan was as cheap as the adviser's. One that's marked down is blamed on the warning just when the opposite choice, with the same gates, would have been sound. It "shouldn't have warned" only if it did warn, and "should have warned" only if it could have and didn't. One that "held too much" opened fewer gates than the adviser, and one that "released too much" opened more.
- The verdict follows its rule, for the judgments and the ledger that it's given. Its headline says "Sound calls" exactly when no decision was marked down, whatever the storm did, and a flood never counts as ending well, however early the warning. The rest of each headline's wording is only tested.

Only tested:

- The forecasts narrow from day to day. In every watch, the guesses miss the truth by about as much as the fan's width suggests, no forecast's place in the fan is a clue to the truth, and the true inflow falls in each third of the fan about as often.
- The six named storms, and the last numbered one, stay the same from one version to the next.
- The adviser's plans are good ones. In some made-up endings of three watches, they're as cheap as the best of all plans. In 36 briefings from the named storms, a much longer search changes no grade.
- The review's comparisons with the adviser's own run, with shut gates and with hindsight, and its sentence on the warning.
- The controls, the clock, saving, and the charts and figures, which page tests read back.

Checked as the page runs: a typed or saved storm number, and a saved plan and warning, have to be in range. A save that isn't gives a fresh drill.

## What the brief left open

- The gates are set once in each watch of six hours. Released water reaches the town in the same hour.
- The town floods above 1,400 ML/h, and not at it. A flood that's over stays in the cost, but not in the risk. So once the town has flooded, the average flood damage also says how much is "already done", as of the watch that's shown.
- Flooding costs $1M once, and $400 for each ML over the banks. Each ML that's missing from the starting amount at the end costs $200.
- A decision is one committed watch's gates, and whether the town was warned in it, followed by the best plan that can be found, which may warn later. It's sound if that adds at most $50k to the average cost over its forecasts. One that's marked down "should have warned" or "shouldn't have warned" if the opposite choice, with the same gates, would have been sound. Otherwise it "held too much" or "released too much". The adviser doesn't reckon on forecasts improving, so an early wait is sound while there's still time to make up for it.
- The verdict has two halves: the decisions that were marked down, and the real cost, which counts flooding, summer water and a false alarm. Any flood costs more than $500k, however early the warning.

| Marked-down decisions | Real cost at most $500k | Real cost over $500k |
|-|-|-|
| None | Sound calls, and they paid off | Sound calls, and hard luck |
| Some, adding at most $500k in all | Room to improve, and it ended well | Room to improve, and it ended badly |
| Some, adding more | You got away with it | Costly calls, and it showed |

## The warning

- A plan may hold one warning, at the start of any uncommitted watch. Committing that watch gives it, and then it can't be moved or called off. Once the town has flooded, none can be placed, and one that's only planned is dropped. A warning moves no water.
- If the town floods, the warning is free. Its notice is the whole hours from the warning to the start of the first hour that floods. Each hour of notice, up to ten, takes $50,000 off the flood's $1M. The review tells all of the notice, even beyond ten hours.
- If the town stays dry all week, it's a false alarm, and costs $2,000 for each hour from the warning to the end. The average of false alarms is shown beside the other two until the town has flooded, after which there can't be one.
- The adviser plans the warning with the gates. At equal cost it prefers no warning, and then the earlier one. In the replay, her own bar has her own choice about warning, and each other opening's has the better one. In the review's comparisons, the adviser and hindsight may warn, and "Gates left shut" doesn't.
- A warning is saved with its plan, and a planned one counts as unfinished work. A save from before there were warnings opens with none.

## The adviser's plan in the replay

- The switch "Show the adviser's plan" is just above the replay's planner. It's off whenever a review opens, and stays as it was set from one decision to the next. It isn't saved, and looking changes no drill, grade, save or logbook.
- While it's on, the planner has the gates and the warning that the adviser proposed at that decision, whether or not it was asked. The forecast lines, their captions and readings, the risk and the average costs are for that plan, and the risk and costs are those that the adviser would have quoted.
- The adviser starts from what she had really done. So the watches before the decision keep the gates that she committed, in gray, and a warning that she had given stays. The adviser's own gates are pink and striped.
- The white line, the verdict, the grades and the panel that judges the decision don't change with the switch.

## The code

- site/src/rules has the water, the storms, the adviser and the judging, with no vars or views. Start with dam.stet, ledger.stet and briefing.stet.
- site/src/session.stet has the drill in progress, and saving.stet what's kept in the browser.
- site/src/views has the screens, with their styles and tests beside them.

The page uses Stet's look, icons, dialog, tabs, toasts, tooltips and shortcuts. It leaves out extra/data_table, since the decisions and costs read better as a timeline and bars than as a table; extra/panes and zoomable, since the charts share one fixed axis of time; and extra/undo, since a release can't be called back. The warning's row is plain buttons, since it can hold no warning at all, which a slider can't. The charts are plain SVG.
