# Notes

## Open questions
None.

## Rules that always hold
1. Every tree counts as either cut or kept. A tree that isn't ticked is kept.
2. A plan that cuts a protected tree fails, whatever else it achieves.
3. Until an exercise closes, a trainee learns nothing of the forester's choices or of their classmates', stars included.
4. Once an exercise has closed, nothing in it changes: no plan, tree or target. Nobody joins or leaves it, and it never reopens. A person's name is no part of an exercise.
5. Nobody can change someone else's plan. A forester can only remove a trainee, plan and all, before closing.
6. The whole class is judged on the same trees and targets, which can only change in a draft. So a draft never has a trainee: nobody can join one, and an exercise that has a trainee can't go back to being one.
7. Only a forester can start an exercise, and only they can change it.
8. A plan only marks trees that are in its plot.
9. Each exercise has its forester's plan, even if that's empty.
10. A copy has none of its forester's ticks, stars or notes unless they asked for them. If they did, whichever class closes first sees them, and rule 3 can't stop it telling the other.
11. Changing a name or discarding unsaved ticks or stars changes no saved plan.
12. An exercise never tells a trainee a classmate's name or email address.
13. No plan ever has a tree both starred and cut.
14. Only starred trees count toward the crop tree target, and stars change no other target.
15. A comparison lists a tree just if the two plans mark it differently, and its count is the number listed.
16. Comparing changes no plan, verdict or result.
17. Import never saves a number under a unit or a meaning that its heading is known to contradict.
18. Zooming a map never changes a plan.
19. A map shows every tree that has a position, or says that it hides it.

### Who may see and do what
| Who | May see | May do |
|-|-|-|
| A visitor | Nothing | Create a trainee's account, and sign in |
| Anyone with an account | The exercises that they run or have joined, and no others | Join an open exercise with its code, and change their own name |
| A trainee in an exercise | Its trees, its targets and their own plan. After closing, also the forester's plan and notes, where their own differs from it, and the class's counts | Tick and star trees, write notes and say that they've finished, until it closes |
| The forester of an exercise | All of that, its code, and each trainee's name, email address, plan and notes | Enter the trees, set the targets, mark a plan of their own, open it, remove a trainee, close it and copy it |
| Any forester | Everyone's name and email address | Start exercises, and invite or disable trainees |
| An admin | What a forester does, and nothing more of other people's exercises | What a forester does, and give out roles |

## Other rules
- A name isn't blank, has up to 100 characters, and may be the same as someone else's. Once it's changed under Your account, the new one shows wherever the old one did, closed exercises included.
- An exercise's forester sees each trainee's email address in its list of trainees, and in the question before removing one.
- A plot has up to 1,000 trees, each with its own number. A species is spelled as it first was in that plot, whatever its capitals.
- Worth to wildlife is from 0 to 100 points, on whatever scale the forester teaches. Being protected is separate from that. Trainees are told which trees are protected, and can still tick one.
- Changing an exercise's units or currency doesn't convert its numbers.
- An import adds all of its trees or none, and never replaces a tree. It leaves out any column whose heading it doesn't know, such as "Timber volume" or "North crown radius". But if that heading speaks of protection, and no other column says which trees are protected, the sheet is refused.
- If a column that Import would read states a unit or a currency that isn't the exercise's, by word or by sign, the sheet is refused, with that heading and what the exercise uses. Nothing is converted, and a heading with no unit means the exercise's own.
- A plan passes if it meets every target. A target's limits are included, and are compared exactly, with no rounding.
- A plot with no trees has no verdict and no gauges. My plan points to entering the trees, and "Mark a plan of your own that passes" isn't done until there's one.
- An exercise has up to 20 targets, and one on each subject. Each species and each large-tree diameter is a subject of its own.
- An exercise needs a tree and a target before it opens, and no target may ask to keep more than the plot has, or to cut more than its unprotected trees. Only a draft can be deleted.
- An exercise may open before any plan is known to pass. Its forester is warned while their own plan doesn't.
- Copying an exercise asks first, and its box "Bring my ticks, stars and notes" always starts off. Either way the copy is a draft with the same details, trees and targets, and no trainees.
- Only its forester closes an exercise, and by hand. One who is demoted still runs the exercises that they started. One who is disabled has to be enabled again to do so.
- A percentage is shown to one decimal. It's rounded down, or up if it's over a target's upper limit, so that a near miss never looks like a hit.
- In the chart of sizes, a tree on the boundary between two classes is in the larger.
- A tree has a position if it has both an east and a north. The picture of the woodland guesses heights from diameters, and scatters the trees unless they all have positions.
- A trainee who does nothing isn't counted. A plan counts in the results if it cuts or stars a tree, or if its trainee says that it's finished.
- Classmates are never named, and even a class of two gets its counts.
- The tree that divided the class most is the one nearest an even split, and trees that tie go by number. The forester's plan isn't counted with the class's.
- A note has up to 300 characters, and a plan's notes come to 100,000 bytes at most. An account may make 50 calls a second, and a page that's over that waits.
- Saying that a plan is finished doesn't lock it, and is refused unless the saved ticks and stars are those on the screen. Removing a trainee deletes their plan and changes the class's code.
- On the class's map, a tree is shown as divided if at least a third of the plans are on each side.
- With no signal, an open page still takes ticks, and keeps them on the device. It then asks the person to save them or discard them, and they only count if they're saved before closing. A forester can't press Close on a device that has unsaved ticks of their own. Notes need a signal.
- While a device has unsaved ticks in a draft, it can't renumber or delete that draft's trees, though it can add trees and correct their other details. Plot says why, and has the notice about them.
- The notice about unsaved ticks names their trees in order of number, each with whether it would be cut, kept or a crop tree, and whether a kept one would lose its star. Past ten trees it counts the rest. Discard forgets all the ticks that the notice counts and no others, needs no signal, and shows the saved plan. After closing, it's the only button, and just clears the notice.

### Maps
- No marker covers another, so each shows its own number, mark and protection at some zoom. Where trees are close their markers shrink, and then the smaller tree's moves. Competitors and releases use the true positions, and the lines to competitors pass under the markers.
- A map that's too crowded names the ten lowest numbers that it hides, and counts the rest. Larger trees get their places first.
- Two taps or clicks on one tree within half a second are a double tap, and so is whatever the computer calls a double click. It leaves every mark as it was, and may zoom. So does a double tap that's half on a tree and half on the ground beside it.
- Taps on different trees all count, however quick, and don't zoom. A tap shows at once, and is sent when the taps have paused for half a second, or at "I've finished".

### Crop trees
- Anyone can star any tree in their own plan as a crop tree, in the list or on the map, where a tap cuts until "Star trees" is chosen. Starring a cut tree unticks it, and ticking a crop tree takes its star away.
- Each press saves the tree as that screen then shows it: cut, starred, or kept with no star. Whichever is saved last wins, so unstarring undoes a tick that the device hadn't heard of, and unticking undoes such a star.
- In the list, the word by a tree's box is always "Cut", however the tree is marked.
- What's said above of unsaved ticks holds for stars too. A forester's stars follow a renumbered tree, and go with a deleted one.
- Another tree, protected or not, competes with a crop tree if its diameter is at least half the crop tree's, and the distance between them is at most ten times the sum of their diameters.
- A crop tree's release is the percentage of its competitors' basal area that the plan cuts, and is shown rounded down. One with no competitors is "already free", and has no release.
- Every view of a plan lists its crop trees by number, each with its competitors, which of those are cut, and its release. There are 25 to a page. The map joins each to its competitors, and the picture of the woodland marks them.
- In that picture each star is on its own tree, in view. So crop trees are outlined and drawn in front of the rest, and one whose star another would hide moves aside. If there's no room for that, all the trees are drawn smaller.
- Unless every tree has a position, stars still work, but there are no competitors or releases and no crop tree counts. The plan says why.
- An exercise has at most one crop tree target, with a count from 1 to 1,000, one species or any, a least timber value, and a whole percentage from 1 to 100. A crop tree counts if it has that species and value, its release is at least that percentage, and none of its competitors is starred. One that doesn't count is shown with every reason, and does the plan no other harm. A new sample plot has this target as its seventh.
- An exercise with that target can't open, and says why, if a tree has no position or too few trees could count. Each tree is judged alone for that, with all of its unprotected competitors cut.
- The results list every tree that a counted plan or the forester starred, even if no plan counts. Each has how many counted plans starred it, how many cut it, and whether the forester starred it. The most starred come first, and ties go by number. The spreadsheet's last two columns are "class crop" and "forester crop".

### Comparing with the forester
- A plan marks each tree as cut, a crop tree, or kept with no star. Two plans differ on a tree if its marks aren't the same. Notes don't matter, and nor do ticks or stars that aren't saved yet.
- The forester sees a comparison at any time, and its trainee only after closing. Until then they aren't even told that the forester hasn't marked any trees.
- The Outcome of a trainee's plan has "Compared with the forester", even if they haven't started. It says "Differs on 5 of 62 trees" or "Differs on no trees", and lists them by number, 25 to a page, each with its species, its diameter and both marks. It keeps up as either plan changes. The forester's own plan has none.
- The list of trainees has that count under "Differences", and can be sorted by it. It's blank for someone who hasn't started. One who has finished with nothing marked has started.
- If the forester's plan cuts and stars nothing, the section only says "The forester hasn't marked any trees", and the column is blank for everyone.
