# Reviews

## 2027-01-08, at d2fa016

I found two bugs, both in Import, and none in judging, privacy or saving.

### What I tried
- **The built server:** a visitor, an outsider and a trainee calling for what isn't theirs, 30 ticks racing a close and then a kill and restart, and 1,000 crowded trees with 500 stars. No step on that plot took a second.
- **The page's proved rules, in Chromium:** competitors, releases, verdicts and differences matched a separate calculation on 12 random plots, in both systems of units, with trees exactly at the limits.
- **Unsaved ticks:** late requests, a reload, 20 minutes with no signal and then a restart, full storage, two people on one phone, and a proxy that answers 403, 404 or 502. None was lost.
- **The rest:** odd sheets and species, decimal commas, the results' spreadsheet, removing a trainee whose plan is on screen, a comparison that shrinks and grows on its second page, and phone and tablet screens.

### Bugs, worst first
For each, start a new exercise in centimeters and hectares, paste the sheet into Import, and add its trees.

**1. Import takes an unrelated column for the trees' positions, or for their protection.**

    No,Species,DBH,Value,Wildlife,North crown radius,East crown radius
    1,Oak,40,90,3,4.5,3.8
    2,Beech,30,50,1,3,2.5

- **Right answer:** the trees have no positions, and a plan says that it can't give competitors or releases. NOTES.md says that an import "leaves out a column whose heading it doesn't know", as it does with "Diameter of crown".
- **What it did:** it said "Found 2 trees, with 0 protected", and saved the radii as positions, which the Plot table doesn't show. Star 1 and cut 2, and the plan says "100.0% released" and "Competitors: 2", wherever the trees really stand. The crop tree target is judged on those figures, and they can't be corrected once a trainee has joined.
- **Likewise:** with a column "Protected from deer", a tree that has "yes" becomes protected, and cutting it gives "Fails: cuts a protected tree". That one does show in the import's count and in the table.

**2. Import ignores the unit that a heading states.**

    No,Species,DBH (cm),Value,Wildlife,X (ft),Y (ft)
    1,Oak,40,90,3,0,0
    2,Beech,30,50,1,15,0

- **Right answer:** a refusal or a warning, as "Diameter (mm)" gets, or else the true distance. The trees are 4.57 m apart, and by README.md's rule they compete up to 7 m.
- **What it did:** it saved 15 m with no warning, and calls tree 1 "Already free" when it's starred, so it can never count toward a target. Changing the exercise's units would only make the diameters wrong instead.
- **Likewise:** "X (cm)" of 100 and 400 became 100 m and 400 m, 20 under "DBH (in)" became "20 cm", and 90 under "Value (EUR)" became "$90".

### For the owner to decide
I saw each of these. None breaks a rule, but each could hurt someone.
- **A trainee can miss that their ticks didn't count.** Ann finishes, loses her signal, and ticks tree 2. The forester still sees "Finished", and closes. Ann's list of exercises then opens Results, which says "You kept it", with no notice of the lost tick. Only My plan has that.
- **An unsaved untick can go unnamed.** Ann ticks protected tree 7, the reply is lost, and she unticks it with no signal. Five minutes later her phone shows "Meets every target" and "The server isn't answering", but names no tree, while her saved plan cuts 7 and fails.
- **A page that's reloaded with no signal doesn't open,** so that trainee can't mark any more trees until the signal returns.
- **Results gives an opinion to a forester who marked nothing.** Each divided tree says "The forester kept it", though the comparison would say "The forester hasn't marked any trees".
- **Import doesn't say which columns it left out.** "Easting", "Northing" and "Do not cut" are dropped, so those trees have no positions and aren't protected. The only sign is "with 0 protected".
- **Stars are specks on a large plot.** With 400 trees of 15 to 45 cm, one of 120 cm and 60 stars, stars in a phone's woodland are as little as 2 pixels wide.
- **Two settled gaps are as described.** Targets that clash, such as "Harvest at least $300" and "Leave at least 100% of the timber value", can be opened. And a trainee who is in an open exercise and in its closed copy can read the plan that the forester brought to the copy.
