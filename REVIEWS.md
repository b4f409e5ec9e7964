# Reviews

## 2027-01-09, at 59ac42a

I drove the built site in Chromium, and tried typing, odd and misaligned pastes, the forms, two tabs,
damaged files, full storage, undo after replacing a trial, the next trial, and both papers in print
styles. I tried 31 ways of writing a size, typed and pasted, before and after the ticket on six
decimals, and no size with three decimals or fewer was taken differently. No suggested plan for
20,000 random parts failed a good sample, took a bad one further out or left the process's range.
**Suggest a plan** took 10 s at 30 dimensions × 128 cavities × 10 shots, and 12 s at 200 × 32 × 3.
I didn't try a print dialog, a Chinese font or a killed browser.

In the cases below there's one cavity and one shot, and a dimension is outer, isn't critical and has
steel of its own, unless the case says otherwise. A row is the steel size and then the shot.

### Bugs, worst first

**1. A suggested plan orders a weld on a dimension that only needed a cut, or needed nothing.**

- *Input.* The process range is 0.10, as it is by default. Width is 29.950 – 30.050, with the row
  30.075, 29.925. Length, listed second, is 249.950 – 250.050, with the row 251.125, 249.870. Press
  **Suggest a plan**.
- *Right answer.* No weld. Both are too small, so cuts settle them, and SPEC.md is about telling
  those from costly welds. With a range of 0 the page itself gives Cut 0.075 and Cut 0.130, and with
  Length listed first it gives a process change and one cut. README.md allows a plan that isn't the
  cheapest, but this weld only undoes the plan's own process change.
- *What it did.* "Pack harder" from 0.50% to 0.41%, which takes Length from 0.080 under to 0.045
  over, and then **Weld 0.095** on Length, finish to 251.030. Nothing says that it's avoidable.
- If the customer has already granted Length 249.870 – 250.050, it starts as "Granted", and README.md
  says that it gets no fix. The plan orders the same weld.
- With Length's row at 251.105, 249.850, the plan asks the customer to accept 250.075, for a part
  that was measured too small.

**2. A refused size is dropped without a word if the next click is on another screen's tab.**

- *Input.* Length is 19.950 – 20.050, with the row 20.100, 20.000. On the Measurements screen, pick
  the shot, type 20.2000001 or 20,2 to correct it, and click **Toolroom sheet** or **Corrections**
  without pressing Enter.
- *Right answer.* A message that the size was refused, as TICKET.md and README.md promise. Enter
  gives one, and so does a click on another cell. A valid size is kept when the screen is left, so
  he has reason to think that this one was.
- *What it did.* No message. The old 20.000 stays, and the sheet says "No sample is outside its
  limits."

**3. "No safe fix was found" is shown while the page is suggesting a safe fix.**

- *Input.* The process range is 0, and there are three holes, in this order. Bore is critical,
  9.950 – 10.050, with the row 9.990, 9.940. Pocket is 99.950 – 100.050, takes 50% of Bore's work,
  and has the row 100.593, 100.090. Slot is 1.950 – 2.050, takes 50% of Pocket's work, and has the
  row 1.910, 1.900. Press **Suggest a plan**.
- *Right answer.* All three are settled, since each fix is safe in its turn.
- *What it did.* It says "No safe fix was found for 1 sample", and the sheet has Bore as still out
  of limits. Bore's card meanwhile suggests Weld 0.035, and **Suggest the rest** takes it. It's
  rare: 5 of the 20,000 random parts had a suggestion left over.

### For the owner to decide

Each of these may be deliberate, and README.md names most of them. I saw each one.

- **"Finish to" is the size after all the jobs, and not after its own.** In bug 3's sheet, job 1 is
  Weld 0.100 on Slot, from 1.910, finish to 1.975. Job 2 then takes 0.035 off it. A toolmaker who
  works each job to its figure ends at 1.940, and the slot fails. The only hint is "The finished
  sizes include linked work from other jobs." Should each job give the size at that stage?
- **A slip of under 10% in a lone cavity is cut to, with no warning.** With limits of
  19.950 – 20.050, the row 20.100, 19.000 (for 20.000) gets Cut 1.060. The row 21.000 (for 20.000),
  19.900 gets Cut 0.105, finish to 21.105, which is really a cut of 1.105. Both imply over 5% of
  shrinkage, where 0.50% was planned. Should that be warned of?
- **A paste that's one or two shots too wide loses them.** In a trial of three shots, pasting 20.1,
  20, 20, 20, 20.2 keeps the first four, and the failing 20.2 is listed nowhere. The grid says only
  "Changed 4 cells. 1 cell can't be edited." A paste that starts in the Cavity column loses its steel
  size in the same way, and takes the first shot for it. Should these be refused whole?
- **A process change can block the cut that a critical dimension needs.** There are two cavities
  and two holes. Pocket is 99.950 – 100.050, takes 100% of Slot's work, and has the rows 100.600,
  100.120 and 100.600, 100.080. Slot is critical, 1.950 – 2.050, with the rows 2.020, 2.010 and
  2.150, 2.150. With a range of 0, two cuts settle everything. With 0.10, the plan packs less and
  finds "No safe fix" for Slot.
- **A suggested plan can keep a request that it has made needless.** Boss is 9.950 – 10.050, takes
  100% of Pocket's work, and has the row 10.110, 10.060. Pocket is a hole, 99.950 – 100.050, with
  the row 100.420, 99.920, and the range is 0. Pocket's weld fixes Boss, whose row still says
  "Concession requested", though the sheet lists no request.
- **Links don't chain.** If Floor follows Step and Step follows Height, Cut 0.100 is suggested on
  Height though Floor has 0.010 to spare, and nothing says that Floor wasn't checked.
- **A process change is suggested while a critical dimension has no samples.** The sheet says that
  it wasn't measured, but not that the change will move it.
- **The Measurements screen cuts names off at about 17 letters,** so two that differ only at the end
  look alike, and a refused paste still doesn't name the cavity.

## 2027-01-09, a second look, at e23590d

The code is the same as above, so those findings stand. I drove the built site in Chromium, and
tried changes made while a cell is open, the answer and link forms, the steel size field, double
clicks, the Back button, steel measured in only some cavities, and two trials in a row. I printed
both papers to A4 PDFs, and they had every one of 960 failing and 640 requested samples. A killed
browser lost an edit that was a second old, and kept one that was ten. About 5,000 random clicks and
entries gave no internal error. A slider's step took 0.07 s at 20 dimensions × 16 cavities × 5
shots, and 0.8 s at 30 × 128 × 10. I didn't try a print dialog, a Chinese font or a real input method.

In the cases below the only dimension is Length, which is outer, 19.950 – 20.050, not critical, and
has steel of its own. The process range is 0, and there's one cavity, unless the case says
otherwise. A row is the steel size and then the shots.

### Bugs, worst first

**1. Correcting a refused size puts back the rest of its row as it was, and can lose the trial.**

A refused size stays open in its cell, and the rest of the page can still be used.

- *Input.* Two shots, and the row 20.100, 20.000, 20.000. Edit the trial to three shots, and enter
  20.020 as shot 3. Type 20.0100001 in shot 1 and press Enter, which is refused. Click **Undo**
  twice, so that there are two shots again. Correct the open cell to 20.010, press Enter, and reload.
- *Right answer.* The trial opens with the row 20.100, 20.010, 20.000. Only one cell was edited, and
  README.md says that the browser keeps the trial.
- *What it did.* Before the reload, the grid has two shots but counts "3 samples". After it, the
  page says "The trial that was saved in this browser couldn’t be read, so this is the example", and
  offers no way back. A file saved before the reload is refused too: "That isn’t a trial that was
  saved from this page." The browser's copy is also lost if it's another tab that lowers the shots.
- *A failing sample is erased.* With the same first row, leave 20,01 refused in shot 1. In a second
  tab, enter 20.300 as shot 2. The first tab shows it. Correct shot 1 there to 20.01, and shot 2 goes
  back to 20.000 with no message. The sheet says "No sample is outside its limits."
- *The last trial's sizes get into the next.* The row is 20.000, 19.900, 19.900, with Cut 0.100
  planned. Leave 20,3 refused in shot 1, and start the next trial, which shows steel of 20.100 and
  no shots. Correct the open cell to 20.01. The row becomes 20.000, 20.010, 19.900, with the steel
  from before the cut and a failing sample from T1.

**2. A local error is put down to the gate and cooling when the steel explains it.**

- *Input.* Four cavities and one shot. Cavities 1, 2 and 4 measure 20.000, and cavity 3 measures
  19.898. He measures the steel of the bad cavity, 20.000, and of cavity 1 to compare, 20.100. The
  other two steel sizes are blank.
- *Right answer.* The steel accounts for it, since it's 0.100 under a good cavity's and the part is
  0.102 under. With 20.100 in the two blank cells, the page itself says "Its steel is 0.100 under
  too, which accounts for it." With too few sizes to tell, it should say nothing of the steel.
- *What it did.* "Local error: cavity 3 runs 0.102 under the typical one. Its steel doesn’t account
  for that, so check its gate and cooling before any cut." With cavity 3's row at 20.200, 20.100, it
  says "Its steel is 0.050 over too", though that's 0.100 over the only other steel size.

**3. A granted limit that he has typed is widened when he adds a cavity.**

- *Input.* Two cavities and one shot, with the rows 20.175, 20.075 and 20.250, 20.150. The customer
  grants an upper limit of 20.075 for both. Open **Customer’s answer** on cavity 1's row, type 20.075
  as the upper limit, add cavity 2, and save.
- *Right answer.* Both are granted 19.950 – 20.075, and cavity 2 stays unsettled. README.md says
  only that the form starts from the limits needed.
- *What it did.* The field changes to 20.150 as the cavity is added, with no message, and that's
  saved. Cavity 2's sample is "Granted", at a size that the customer never accepted. It takes a typed
  limit that equals the one needed so far, as when the customer grants just what was asked.

### For the owner to decide

Each of these may be deliberate. I saw each one.

- **The process range starts afresh at each trial.** With limits of 99.980 – 100.020, a range of
  0.10 and the row 100.500, 99.900, T1's sheet packs harder by 0.09%. If T2 then measures 99.960, its
  sheet packs harder by 0.04% more. That's 0.13% from a press that was said to have 0.10%, and
  nothing asks him to enter what's left. Should the next trial carry it over?
- **When half the cavities are off, the good ones are blamed too.** With averages of 20.000, 20.000,
  19.850 and 19.850, and all the steel at 20.100, the page names a common error of 0.075 and a local
  error in all four. It says to check the gate and cooling of the two that are dead on size. That
  follows from README.md's median. The cuts that it offers are right.
- **Making a dimension critical takes its request off the customer's copy without asking,** though
  README.md says that a form asks before it drops part of the plan. Unticking it brings the request
  back.
- **Opening a cell with Enter and typing adds to its size.** Typing 21 that way on 20.000 makes
  20.00021, which is rounded to 20.000, so the entry vanishes with no message.
- **A long sheet that's printed while scrolled down can have blank pages in its list.** With 960
  failing samples, two pages had only the headings, and a reader could take that for the list's end.
  No row was lost.
