# Reviews

## 2027-01-08, at d2fa016

I found two bugs, both in Import, and none in judging, privacy or saving.

### What I tried
- **The built server:** a visitor, an outsider and a trainee calling for what isn't theirs, 30 ticks racing a close and then a kill and restart, and 1,000 crowded trees with 500 stars. No step on that plot took a second.
- **The page's proved rules, in Chromium:** competitors, releases, verdicts and differences matched a separate calculation on 12 random plots, in both systems of units, with trees exactly at the limits.
- **Unsaved ticks:** late requests, a reload, 20 minutes with no signal and then a restart, full storage, two people on one phone, and a proxy that answers 403, 404 or 502. None was lost.
- **The rest:** odd sheets and species, decimal commas, the results' spreadsheet, removing a trainee whose plan is on screen, a comparison that shrinks and grows on its second page, and phone and tablet screens.

### Bugs, worst first
For each, start a new exercise in centimeters and hectares, paste the sheet into Import, and add its trees.

**1. Import takes an unrelated column for the trees' positions, or for their protection.**

    No,Species,DBH,Value,Wildlife,North crown radius,East crown radius
    1,Oak,40,90,3,4.5,3.8
    2,Beech,30,50,1,3,2.5

- **Right answer:** the trees have no positions, and a plan says that it can't give competitors or releases. NOTES.md says that an import "leaves out a column whose heading it doesn't know", as it does with "Diameter of crown".
- **What it did:** it said "Found 2 trees, with 0 protected", and saved the radii as positions, which the Plot table doesn't show. Star 1 and cut 2, and the plan says "100.0% released" and "Competitors: 2", wherever the trees really stand. The crop tree target is judged on those figures, and they can't be corrected once a trainee has joined.
- **Likewise:** with a column "Protected from deer", a tree that has "yes" becomes protected, and cutting it gives "Fails: cuts a protected tree". That one does show in the import's count and in the table.

**2. Import ignores the unit that a heading states.**

    No,Species,DBH (cm),Value,Wildlife,X (ft),Y (ft)
    1,Oak,40,90,3,0,0
    2,Beech,30,50,1,15,0

- **Right answer:** a refusal or a warning, as "Diameter (mm)" gets, or else the true distance. The trees are 4.57 m apart, and by README.md's rule they compete up to 7 m.
- **What it did:** it saved 15 m with no warning, and calls tree 1 "Already free" when it's starred, so it can never count toward a target. Changing the exercise's units would only make the diameters wrong instead.
- **Likewise:** "X (cm)" of 100 and 400 became 100 m and 400 m, 20 under "DBH (in)" became "20 cm", and 90 under "Value (EUR)" became "$90".

### For the owner to decide
I saw each of these. None breaks a rule, but each could hurt someone.
- **A trainee can miss that their ticks didn't count.** Ann finishes, loses her signal, and ticks tree 2. The forester still sees "Finished", and closes. Ann's list of exercises then opens Results, which says "You kept it", with no notice of the lost tick. Only My plan has that.
- **An unsaved untick can go unnamed.** Ann ticks protected tree 7, the reply is lost, and she unticks it with no signal. Five minutes later her phone shows "Meets every target" and "The server isn't answering", but names no tree, while her saved plan cuts 7 and fails.
- **A page that's reloaded with no signal doesn't open,** so that trainee can't mark any more trees until the signal returns.
- **Results gives an opinion to a forester who marked nothing.** Each divided tree says "The forester kept it", though the comparison would say "The forester hasn't marked any trees".
- **Import doesn't say which columns it left out.** "Easting", "Northing" and "Do not cut" are dropped, so those trees have no positions and aren't protected. The only sign is "with 0 protected".
- **Stars are specks on a large plot.** With 400 trees of 15 to 45 cm, one of 120 cm and 60 stars, stars in a phone's woodland are as little as 2 pixels wide.
- **Two settled gaps are as described.** Targets that clash, such as "Harvest at least $300" and "Leave at least 100% of the timber value", can be opened. And a trainee who is in an open exercise and in its closed copy can read the plan that the forester brought to the copy.

## 2027-01-08, a second review, at 844f247

I looked where the first review didn't, and found two more bugs. Neither changes a trainee's verdict. The code is the same, so the two in Import still stand.

### What I tried
All of it was on the built server, with the page in Chromium.
- **Forms:** ten ways to write a number in each of four locales, entering trees by keyboard on a slow line, and editing a tree or a note on two devices. No number was misread.
- **Maps:** taps, double taps and pinches, on the sample and on plots of 6 to 400 trees.
- **Lists and pictures:** sorting, searching and paging, long words on a phone, and a star on each of the sample's trees in turn, which Before and After never covered.
- **Accounts:** inviting an address that's taken or that outranks the forester, joining while invited, and Back after signing out. A trainee also had unsaved ticks when her session ended, and when she was removed. Nothing leaked, and her ticks waited for her.
- **An upgrade** from d8283f9, which has no stars, with an old page open and holding unsaved ticks. Plans, notes, results and those ticks all came through.
- **Not tried:** backing up and restoring, since `stet deploy docker` needs a tool that wasn't installed.

### Bugs, worst first
**1. The maps hide a tree behind a close neighbor, and don't say so.** Import this, in which 5 and 6 are two stems of one lime, and 4 stands 70 cm from 3. Set any target, and open it.

    No,Species,DBH,Value,Wildlife,Protected,East,North
    1,Ash,30,40,1,no,0,0
    2,Ash,30,40,1,no,40,40
    3,Oak,60,300,9,yes,10,10
    4,Beech,55,90,1,no,10.7,10
    5,Lime,25,20,1,no,25,25
    6,Lime,25,20,1,no,25,25

Ann cuts 4 and 5 and Bo cuts 4, and then the forester closes it.

- **Right answer:** all six trees can be found on each map, or else it says which can't. NOTES.md says "The map shows the trees that have both an east and a north".
- **What it did:** tree 5 is wholly under 6, so it can't be seen or tapped, and Ann's map doesn't show that she cut it. It's the only tree that divided the class, yet "Where the class disagreed" has no divided tree, and shows "All kept it" at that spot. Oak 3 is a sliver with no number, and its "Protected" ring seems to belong to beech 4. Zooming in as far as it goes parts neither pair.
- **Likewise:** on a random plot of 60 trees in a 50 m square, with none closer than 1 m, four had the middle of their number under another tree. The sample has no such pair.

**2. A forester's unsaved star or tick moves to another tree when trees are renumbered.** In a draft of the sample, star oak 5 with no signal, and wait for "1 change couldn't be saved". With the signal back, go to Plot, which has no such notice. Renumber 5 as 105, and beech 4 as 5. Go back to My plan, and press "Save now".

- **Right answer:** oak 105 is starred, or the renumbering waits until the star is saved or discarded, as closing does. NOTES.md says "A forester's stars follow a renumbered tree", and a saved star did.
- **What it did:** it said "Tree 5 would be a crop tree", and saved the star on the beech. The oak has none.
- **Likewise:** an unsaved tick passed to a protected tree that took its number, and the plan showed "Fails: cuts a protected tree".

### For the owner to decide
I saw each of these.
- **A double tap zooms the map, and also cuts the tree under the finger.** In the forester's plan from the ticket's case 1, a double tap on oak 27 cuts it and takes its star, and the plan stops passing. The other way round, a tap on a nearby tree within 0.3 s of the last is dropped: quick taps on 1 to 6 cut only 1, 2, 4 and 6.
- **Results says "The class agreed on every tree" when their crop trees differ.** Ann and Bo both cut 4, and she stars 5 while he stars 12. "Trees all agreed on" is "62 of 62", just above the list that shows the two stars.
- **Saving a note with no signal holds up marking for about half a minute.** Until it gives up, neither Cancel nor Escape closes the dialog. The text isn't lost.
- **A long word in a title widens the exercise's screens on a phone.** With "Badger_Copse_Compartment_14b_Spring_2027", the bar with the verdict starts below the screen, and a note's dialog is cut off. The title can't be changed once a trainee has joined. A long word in a species likewise pushes its target's figure out of the Outcome.
- **An area has only two decimals,** so a plot of 0.025 ha is refused. Entering 0.03 instead would make the basal area per hectare a sixth too low. No verdict depends on it.
