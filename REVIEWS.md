# Reviews

## 2027-01-08, at bb62dde

### What was tried

- 12,000 generated runs of three days with the sample's machines, and 22 changes a day at odd minutes:
  jobs, pins, dead outlets, limits, telling, Undo and sharing afresh. There was no panic, no job that
  went short while there was room for it, and each day was read back as it was saved.
- In Chromium, three runs of 22 changes to the sample, with the saved plan's loads, dead outlets, pins
  and elapsed minutes checked after each. Those proved rules held.
- Names with `&`, `#`, `%`, markup, accents and emoji; a five-digit year; full storage; storage cut
  short; two tabs; a phone 390 px wide; and 400 random steps. A site of 60 jobs and 30 crews took about
  10 s for eight steps together.

### Bugs, worst first

Each is on your own site with the suggested limits, on Monday at 09:00. A pump is three-phase, 9 kW
running and 15 kW starting. A saw is single-phase, 2 kW and 4 kW.

**1. A told crew is given a false reason for waiting, for hours.**

- Input: add a pump for the Concreters, 3 h between 10:00 and 13:00, and one for the Screeders, 1 h
  between 10:00 and 16:00. The Screeders get 13:00–14:00. Press **Everyone's told**, remove the
  Concreters' job, and open the Screeders' screen at 10:10.
- Right answer: they wait until 13:00 because that's the turn that they were told, and the screen says
  so. SPEC.md has each crew's screen say why they wait.
- What it did: under "Wait until 13:00" it says "The power changes hands on the next quarter hour."
  It still does at 11:10. Nobody has the power, and nothing changes at 10:15, so a crew that believes
  it comes back three hours early. Their link says the same, and so does Plan, for all of 10:00–13:00.

**2. A form for the limits that's open in another tab can bring a dead outlet back into use.**

- Input: add a saw for 10:00–12:00, mark outlet 1 dead, and open **Limits**. In a second tab, change
  that outlet's label to "A" and save. It's still dead. Then save the first tab's form, untouched.
- Right answer: the outlet stays dead, or the form is refused. Nobody marked it fixed, and the form
  doesn't show which outlets are dead. README.md says that no machine is sent to a dead outlet.
- What it did: no outlet is dead any more, and the saw is planned at outlet 1, with no warning.

**3. Week splits a crew in two when it comes back in other capitals.**

- Input: add a saw for "Tilers", 2 h between 10:00 and 12:00. End Monday without keeping the job. On
  Tuesday end the day, and add a saw for "tilers" on Wednesday, 1 h between 10:00 and 12:00. Open Week.
- Right answer: one row, with Monday's 2 h and Wednesday's 1 h. README.md has the same name in other
  capitals as the same crew, on earlier days too, and the tie-break and renaming both treat it so.
- What it did: two rows, each with its own Overall. "Tilers" are "Away" on Wednesday, and "tilers" are
  "Away" on Monday.

**4. A crew that has credit can't be renamed on a day with no jobs.** The last closing note mentions
this, but README.md doesn't.

- Input: add a pump each for "Concreters" and "Screedrs", 1 h between 10:00 and 11:00. The Screedrs
  get no turn. End the day, keeping neither job.
- Right answer: a pencil for the Screedrs. The ticket says "I can rename a crew at any time, even … on
  a day that hasn't begun", and README.md says "At any time".
- What it did: they're in Crews, but Plan has no pencil for them until some job is added.

### For the owner to decide

Each of these was seen, and may be deliberate.

- **Should Undo be offered for longer?** Its notice goes after 10 s, and there's no other way to it.
  That's short in gloves, or if a crew is to be told first. README.md says of a rename's Undo that
  "the passing of time" doesn't stop it.
- **Should finishing a job wipe out its waiting?** Two pumps each ask for all of 10:00–14:00 and get
  2 h. At 14:05, **They've finished** on one takes its crew from 50% to 100%, and its 2 h of credit
  goes, though there was nothing left to free. The job is then offered for tomorrow as 2 h, and not 4 h.
- **Should a job earn credit for hours when it was too much for the supply?** A 20 kW pump asks for all
  of 10:00–15:00, and is "Not in the queue today". Changed to 9 kW at 15:05, it earns 5 h.
- **Should what can't be read be kept?** With the saved text cut short by five bytes, the page says so
  and shows the sample. One press of **+15 min** then writes over the site for good, without asking.
- **Should a crew that has lost its only job stay listed when the day is moved?** It's listed with
  "Lost 10:00–11:00", and after **Move the day** it isn't, though it was never told.
- **Is a name of only a zero-width space blank?** A rename accepts it, and the crew shows no name.

## 2027-01-08, a second review, at c783185

The code is as it was at bb62dde, so the findings above still stand. They aren't repeated here.

### What was tried

- 9,000 generated runs of three days, with 14 changes a day: an outlet's phase, the generator's limits,
  the length of a round, a job's machines, hours or crew, pins, late starts and evening work. Each crew's
  reasons and list of changes were worked out after each. There was no panic and no blank reason.
- 50,862 generated sites where every machine could run at once, 20,000 of them with one larger outlet.
  Only 6 left a job short, by an hour, which is within what the owner has settled.
- The released page in Chromium: with the server gone, a second link in the same tab, five time zones
  or days when the clocks change, a double tap on **Told**, odd ways to write a figure, and removing a
  linked machine. Those all held. With 24 jobs of six machines each, a replan took under a second.
- Relabelling outlets, touch on phones and a tablet, a full Week, and printing. The bugs are there.

### Bugs, worst first

Each is on your own site with the suggested limits, on Monday at 09:00, unless it says otherwise. A saw
and a pump are as above. Figures are running and starting kW.

**1. Changing only the outlets' labels moves told crews to other sockets, and can cost one its turn.**

- Input: add these in order, each for its own crew and for 2 h between 10:00 and 12:00: a dehumidifier
  (0.8, 2), a three-phase welder (7.5, 9.9), a dust extractor (1.4, 2.8), a three-phase pump (7.5, 15)
  and a three-phase sprayer (5.4, 12). The welder gets 10:00–12:00. Press **Everyone's told**. In
  **Limits**, relabel outlets 1 to 8 as A to H, and change nothing else.
- Right answer: the same turns at the same sockets, under their new labels. No limit has changed, and
  it's none of the three cases in which README.md lets a kept turn give way.
- What it did: the welder's crew is listed with "Lost 10:00–11:00", and drops from 100% to 50%. The
  dehumidifier goes from 1 to B, the extractor from 3 to A, and the sprayer from 8 to G. Relabelling
  lost time in this way on 85 of 10,000 generated sites.
- One label is enough to move a turn under way. Add a saw for 10:00–11:00 and another for 10:00–13:00,
  which gets outlet 3, and tell everyone. At 11:15 relabel 3 as "C". That crew is to move "from outlet 3
  to outlet 1", and C shows as free.
- Pins move too. In the sample, put an "A" before each label. The page says that a pinned turn is in the
  way, and offers only to move the pour from 8 and 1 to A7 and A6.
- Swapping two labels gives no warning. Add a boiler (3.2, 3.2) for 4 h between 10:00 and 14:00, which
  gets outlet 1, and tell its crew. At 10:30 swap labels 1 and 3. There's nobody to tell, but the boiler
  now counts on L2, and a second one is sent to the L1 socket that the first was plugged into.

**2. On a phone, the last change's Undo lies on top of a form's Save button.**

- Input: on a phone of 390 × 844, add a saw for 10:00–12:00, and mark outlet 1 dead. Within 10 s, tap
  the job, change its time, scroll to the foot of the form, and tap where **Save and replan** is.
- Right answer: the form's buttons can be seen and pressed, the job is saved, and outlet 1 stays dead.
- What it did: the notice hides the whole button, with its **Undo** at that spot. The tap brings the dead
  outlet back into use behind the form, with no notice that it has, and the job isn't saved. It's the
  same at 390 × 664, 375 × 667 and 360 × 740. Waiting, or dismissing the notice, uncovers the button.

**3. Week cuts off crews' names on a tablet, and the credit on paper.**

- Input: on a tablet 820 px wide, add a saw each for "Carpenters east" and "Carpenters west". End each
  day until Friday, keeping both jobs, and open Week. Also take the sample on to its second Tuesday, so
  that it has seven days, and print Week on A4.
- Right answer: each crew's whole name, as on a phone, and every figure on the printed page.
- What it did: both rows read "Carpente…", and neither scrolling nor a tap shows more, so only their
  colours tell them apart. With seven days, "Carpenters" and "Concreters" are cut short even at 1280 px.
  On paper, **Next credit** runs off the edge, so that "None" reads "No" and "1 h" loses its unit.

### For the owner to decide

Each of these was seen, and may be deliberate.

- **Should one minute of power count as not going without?** README.md names this gap. The Concreters
  are told 10:00–14:00 for a pump. The Screeders have 1 h of credit, and want 4 h between 09:00 and 14:00
  for a pump that was mistyped as 90 kW. Corrected at 10:00, they get an hour. Corrected at 09:59, they
  get 09:59–10:00 and nothing else, though the note does suggest sharing afresh.
- **Should ending Friday on Saturday suggest Monday?** It suggests Saturday, though on Friday it suggests
  Monday. If that's accepted at 08:00, the day has begun and can't be moved. Its turns count as having
  run, so a crew that went without on Friday has spent its credit by Monday, and its rival has some.
- **Should a printed Plan or Week say that it's the sample?** On the screen the top bar says so. On paper
  nothing does, and Plan is headed just "Tuesday 08:30", with common trades' names and outlet numbers.
