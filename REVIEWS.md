# Reviews

## 2027-01-08, at bb62dde

### What was tried

- 12,000 generated runs of three days with the sample's machines, and 22 changes a day at odd minutes:
  jobs, pins, dead outlets, limits, telling, Undo and sharing afresh. There was no panic, no job that
  went short while there was room for it, and each day was read back as it was saved.
- In Chromium, three runs of 22 changes to the sample, with the saved plan's loads, dead outlets, pins
  and elapsed minutes checked after each. Those proved rules held.
- Names with `&`, `#`, `%`, markup, accents and emoji; a five-digit year; full storage; storage cut
  short; two tabs; a phone 390 px wide; and 400 random steps. A site of 60 jobs and 30 crews took about
  10 s for eight steps together.

### Bugs, worst first

Each is on your own site with the suggested limits, on Monday at 09:00. A pump is three-phase, 9 kW
running and 15 kW starting. A saw is single-phase, 2 kW and 4 kW.

**1. A told crew is given a false reason for waiting, for hours.**

- Input: add a pump for the Concreters, 3 h between 10:00 and 13:00, and one for the Screeders, 1 h
  between 10:00 and 16:00. The Screeders get 13:00–14:00. Press **Everyone's told**, remove the
  Concreters' job, and open the Screeders' screen at 10:10.
- Right answer: they wait until 13:00 because that's the turn that they were told, and the screen says
  so. SPEC.md has each crew's screen say why they wait.
- What it did: under "Wait until 13:00" it says "The power changes hands on the next quarter hour."
  It still does at 11:10. Nobody has the power, and nothing changes at 10:15, so a crew that believes
  it comes back three hours early. Their link says the same, and so does Plan, for all of 10:00–13:00.

**2. A form for the limits that's open in another tab can bring a dead outlet back into use.**

- Input: add a saw for 10:00–12:00, mark outlet 1 dead, and open **Limits**. In a second tab, change
  that outlet's label to "A" and save. It's still dead. Then save the first tab's form, untouched.
- Right answer: the outlet stays dead, or the form is refused. Nobody marked it fixed, and the form
  doesn't show which outlets are dead. README.md says that no machine is sent to a dead outlet.
- What it did: no outlet is dead any more, and the saw is planned at outlet 1, with no warning.

**3. Week splits a crew in two when it comes back in other capitals.**

- Input: add a saw for "Tilers", 2 h between 10:00 and 12:00. End Monday without keeping the job. On
  Tuesday end the day, and add a saw for "tilers" on Wednesday, 1 h between 10:00 and 12:00. Open Week.
- Right answer: one row, with Monday's 2 h and Wednesday's 1 h. README.md has the same name in other
  capitals as the same crew, on earlier days too, and the tie-break and renaming both treat it so.
- What it did: two rows, each with its own Overall. "Tilers" are "Away" on Wednesday, and "tilers" are
  "Away" on Monday.

**4. A crew that has credit can't be renamed on a day with no jobs.** The last closing note mentions
this, but README.md doesn't.

- Input: add a pump each for "Concreters" and "Screedrs", 1 h between 10:00 and 11:00. The Screedrs
  get no turn. End the day, keeping neither job.
- Right answer: a pencil for the Screedrs. The ticket says "I can rename a crew at any time, even … on
  a day that hasn't begun", and README.md says "At any time".
- What it did: they're in Crews, but Plan has no pencil for them until some job is added.

### For the owner to decide

Each of these was seen, and may be deliberate.

- **Should Undo be offered for longer?** Its notice goes after 10 s, and there's no other way to it.
  That's short in gloves, or if a crew is to be told first. README.md says of a rename's Undo that
  "the passing of time" doesn't stop it.
- **Should finishing a job wipe out its waiting?** Two pumps each ask for all of 10:00–14:00 and get
  2 h. At 14:05, **They've finished** on one takes its crew from 50% to 100%, and its 2 h of credit
  goes, though there was nothing left to free. The job is then offered for tomorrow as 2 h, and not 4 h.
- **Should a job earn credit for hours when it was too much for the supply?** A 20 kW pump asks for all
  of 10:00–15:00, and is "Not in the queue today". Changed to 9 kW at 15:05, it earns 5 h.
- **Should what can't be read be kept?** With the saved text cut short by five bytes, the page says so
  and shows the sample. One press of **+15 min** then writes over the site for good, without asking.
- **Should a crew that has lost its only job stay listed when the day is moved?** It's listed with
  "Lost 10:00–11:00", and after **Move the day** it isn't, though it was never told.
- **Is a name of only a zero-width space blank?** A rename accepts it, and the crew shows no name.
