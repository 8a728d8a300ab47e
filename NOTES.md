# Notes

## Open questions
None.

## Rules that always hold
1. Every tree counts as either cut or kept. A tree that isn't ticked is kept.
2. A plan that cuts a protected tree fails, whatever else it achieves.
3. Until an exercise closes, a trainee learns nothing of the forester's choices or of their classmates', stars included. They get no counts and no comparison, and aren't even told that the forester hasn't marked any trees.
4. Once an exercise has closed, nothing in it changes: no plan, tree or target. Nobody joins or leaves it, and it never reopens. A person's name is no part of an exercise.
5. Nobody can change someone else's plan. A forester can only remove a trainee, plan and all, before closing.
6. The whole class is judged on the same trees and targets, which can only change in a draft. So a draft never has a trainee: nobody can join one, and an exercise that has a trainee can't go back to being one.
7. Only a forester can start an exercise, and only they can change it.
8. A plan only marks trees that are in its plot.
9. Each exercise has its forester's plan, even if that's empty.
10. A copy is a draft with the same details, trees and targets, and no trainees. It has none of its forester's ticks, stars or notes unless they asked for them, in a box that always starts off. If they did, whichever class closes first sees them, and rule 3 can't stop it telling the other.
11. Changing a name or discarding unsaved ticks or stars changes no saved plan.
12. An exercise never tells a trainee a classmate's name or email address.
13. No plan ever has a tree both starred and cut.
14. Only starred trees count toward the crop tree target, and stars change no other target.
15. A comparison lists a tree just if the two plans mark it differently, and its count is the number listed.
16. Comparing changes no plan, verdict or result.
17. Import never saves a number under a unit or a meaning that its heading is known to contradict.
18. Zooming a map never changes a plan.
19. A map shows every tree that has a position, or says that it hides it.

### Who may see and do what
| Who | May see | May do |
|-|-|-|
| A visitor | Nothing | Create a trainee's account, and sign in |
| Anyone with an account | The exercises that they run or have joined, and no others | Join an open exercise with its code, and change their own name |
| A trainee in an exercise | Its trees, its targets and their own plan. After closing, also the forester's plan and notes, where their own differs from it, and the class's counts | Tick and star trees, write notes and say that they've finished, until it closes |
| The forester of an exercise | All of that, its code, and each trainee's name, email address, plan, notes and comparison | Enter the trees, set the targets, mark a plan of their own, open it, remove a trainee, close it and copy it |
| Any forester | Everyone's name and email address | Start exercises, and invite or disable trainees |
| An admin | What a forester does, and nothing more of other people's exercises | What a forester does, and give out roles |

## Other rules
These are the ones that neither SPEC.md nor README.md gives. A mark says whether a tree is cut, a crop tree, or kept with no star.

### People
- A name isn't blank, has up to 100 characters, and may be the same as someone else's. A new name shows wherever the old one did, closed exercises included.
- The question before removing a trainee gives their email address. Removing them changes the class's code.
- A forester who is demoted still runs the exercises that they started.
- An account may make 50 calls a second, and a page that's over that waits.

### Plots and targets
- A plot has up to 1,000 trees, each with its own number. A species is spelled as it first was in that plot, whatever its capitals. A tree has a position if it has both an east and a north.
- Worth to wildlife is from 0 to 100 points, on whatever scale the forester teaches. Being protected is separate from that. Trainees are told which trees are protected, and can still tick one.
- Changing an exercise's units or currency doesn't convert its numbers.
- An import adds all of its trees or none, and never replaces a tree.
- An exercise has up to 20 targets, and one on each subject. Each species and each large-tree diameter is a subject of its own.
- Crop trees are one subject. That target has a count from 1 to 1,000, one species or any, a least timber value, and a least release from 1% to 100%.
- An exercise needs a tree and a target before it opens, and no target may ask to keep more than the plot has, or to cut more than its unprotected trees. If the crop tree target is out of reach, the refusal says why, whatever other target is too. Only a draft can be deleted.

### Marking
- Trees are starred in the list or on the map, where a tap cuts until "Star trees" is chosen. In the list, the word by a tree's box is always "Cut".
- Each press saves the tree's mark as that screen then shows it. Whichever is saved last wins, so unstarring undoes a tick that the device hadn't heard of, and unticking undoes such a star.
- Two taps or clicks on one tree within half a second are a double tap, which leaves every mark as it was and may zoom. So is whatever the computer calls a double click, and a double tap that's half on a tree and half on the ground beside it. Taps on different trees all count, however quick, and don't zoom.
- A tap shows at once, and is sent when the taps have paused for half a second, or at "I've finished".
- A forester's marks follow a renumbered tree, and go with a deleted one.
- A note has up to 300 characters, and needs a signal.
- Saying that a plan is finished doesn't lock it.

### Unsaved marks
- A mark that can't be sent stays on the device, and only counts if it's saved before closing. The notice names such trees in order of number, each with its mark and whether a kept one would lose its star, and past ten it counts the rest. Discard forgets just the marks that the notice counts, and needs no signal. After closing, it's the only button.
- Three things wait for a device's unsaved marks:
  - Renumbering and deleting a draft's trees wait for any of them, and Plot says why and has the notice. Trees can still be added, and their other details corrected.
  - "Close the exercise" waits while they would change the forester's saved plan.
  - "I've finished" waits while the notice shows.

### What a plan shows
- A plot with no trees has no verdict and no gauges. My plan points to entering the trees, and "Mark a plan of your own that passes" isn't done until there's one.
- A percentage is shown to one decimal. It's rounded down, or up if it's over a target's upper limit, so that a near miss never looks like a hit.
- In the chart of sizes, a tree on the boundary between two classes is in the larger.
- The picture of the woodland guesses heights from diameters, and scatters the trees unless they all have positions. It outlines each crop tree, and puts its star on it.
- On a map, no marker covers another, so each shows its own number, mark and protection at some zoom. Larger trees get their places first, and lines to competitors pass under the markers. A map names the ten lowest numbers that it hides, and counts the rest.
- Every view of a plan lists its crop trees by number, 25 to a page, each with its competitors, which of those are cut, and its release. Protected trees compete like any other, and a tree with no competitors is "already free", and has no release. One that doesn't count toward the target does the plan no other harm.
- Unless every tree has a position, stars still work, but there are no competitors, lines or releases. The plan says why.

### Results and comparisons
- The six trees that divided the class most get a card each. A card, the table of every tree and the spreadsheet all count a crop tree as kept. On the class's map, a tree is divided if at least a third of the plans are on each side.
- Results lists its crop trees even if no plan counts. Each has how many counted plans starred it, how many cut it, and whether the forester starred it. The spreadsheet's last two columns are "class crop" and "forester crop".
- The Outcome of a trainee's plan has "Compared with the forester", even if they haven't started, and the forester's own plan has none. It says "Differs on 5 of 62 trees", "Differs on no trees" or "The forester hasn't marked any trees". It lists the trees by number, 25 to a page, each with its species, its diameter and both marks, and keeps up as either plan changes. Notes and unsaved marks aren't compared.
- The list of trainees can be sorted by "Differences". Someone who has finished with nothing marked has started, and so has a count there.
