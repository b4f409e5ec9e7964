stet 56 sha384:658c0ceddce032c2ec93ad0d6c2df790ca35b82e3f3ce2910de0543e517042ed50e513aa28f6096ac7d51be6bb79e9c1

// The sites that the page may load from or send to. It checks each address against this as it runs (stet doc NEEDS, Pages).
limits site
  may connect to self

  // A button can't make a plan out of advice by itself, and so go around the checks on it.
  only site/src/rules/ may use site/src/rules/fix.applied, site/src/rules/suggested_plan.settle_all
  only site/src/state may use site/src/rules/trial.Trial.with_fix
  only site/src/state may use site/src/rules/trial.Trial.with_suggested_plan

  // An odd gap is only a warning, so no estimate, offer or suggestion can use it.
  only site/src/state may use site/src/rules/gap.odd_gaps

  // Every question checks that its answer is still about the same trial.
  only site/src/views/question may use widgets/dialog.confirm

ui site/
