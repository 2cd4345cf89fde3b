stet 56 sha384:658c0ceddce032c2ec93ad0d6c2df790ca35b82e3f3ce2910de0543e517042ed50e513aa28f6096ac7d51be6bb79e9c1

// The sites that the page may load from or send to. It checks each address against this as it runs (stet doc NEEDS, Pages).
limits site
  may connect to self
  // The adviser and the views learn of a storm only through a drill, as its hours pass.
  only site/src/rules/drill may use site/src/rules/storm.stet
  // Running a second drill, or a copy of this one, would reveal its storm. The debrief does that
  // for the adviser's own run, once the operator's is over.
  only site/src/session, site/src/views/debrief may use site/src/rules/drill.Drill.commit
  // Only the review says that a flood couldn't be helped.
  only site/src/views/debrief may use site/src/rules/ledger.Ledger.side_floodwater

ui site/
