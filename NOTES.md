# Notes

## Open questions
- **Should an exercise only open once some plan is known to pass?** It opens without that. Each target is checked by itself, against what the plot has. So targets can clash, and a range of basal area can be so narrow that no plan hits it, or only one that cuts a protected tree. The forester is only warned that their own plan doesn't pass. Opening could wait until it does.
- **Who closes an exercise whose forester has gone?** Nobody else can, not even an admin, so its class never sees the results. Letting an admin close it would also let them reveal the forester's plan.
- **Should people be able to change their names?** They can't, so the first admin leads classes as "Admin". Two trainees may have the same name, and the forester's list then shows nothing else to tell them apart before removing one.
- **Should trainees be told which trees are protected?** They are, as paint on the trunk would tell them. They can still tick one, and the plan then fails. If spotting such trees is meant to be part of the test, they would have to be hidden until closing.
- **Does a trainee who joins and does nothing count as keeping every tree?** No, since that would make the class look more divided than it was. A plan counts in the class's results if it cuts a tree, or if its trainee says that it's finished.
- **May classmates see each other's plans after closing?** Not by name. They see counts and unnamed totals. In a class of two, those still tell each trainee what the other did.
- **Does an exercise close at a set time?** No. Its forester closes it, since a day in the woods seldom keeps to a timetable.

## Rules that always hold
1. Every tree counts as either cut or kept. A tree that isn't ticked is kept.
2. A plan that cuts a protected tree fails, whatever else it achieves.
3. Until an exercise closes, a trainee learns nothing of the forester's choices or of their classmates'.
4. Once an exercise has closed, nothing in it changes: no plan, tree or target. Nobody joins or leaves it, and it never reopens.
5. Nobody can change someone else's plan. A forester can only remove a trainee, plan and all, before closing.
6. The whole class is judged on the same trees and targets, which can only change in a draft. So a draft never has a trainee: nobody can join one, and an exercise that has a trainee can't go back to being one.
7. Only a forester can start an exercise, and only they can change it.
8. A plan only marks trees that are in its plot.
9. Each exercise has its forester's plan, even if that's empty.
10. A copy has none of its forester's ticks or notes unless they asked for them. If they did, whichever class closes first sees them.
11. Discarding unsaved ticks changes no saved plan.

### Who may see and do what
| Who | May see | May do |
|-|-|-|
| A visitor | Nothing | Create a trainee's account, and sign in |
| Anyone with an account | The exercises that they run or have joined, and no others | Join an open exercise with its code |
| A trainee in an exercise | Its trees, its targets and their own plan. After closing, also the forester's plan and notes, and the class's counts | Tick trees, write notes and say that they've finished, until it closes |
| The forester of an exercise | All of that, its code, and each trainee's plan and notes by name | Enter the trees, set the targets, mark a plan of their own, open it, remove a trainee, close it and copy it |
| Any forester | Everyone's name and email address | Start exercises, and invite or disable trainees |
| An admin | What a forester does, and nothing more of other people's exercises | What a forester does, and give out roles |

## Other rules
- A plot has up to 1,000 trees, each with its own number. A species is spelled as it first was in that plot, whatever its capitals.
- Worth to wildlife is from 0 to 100 points, on whatever scale the forester teaches. Being protected is separate from that.
- Changing an exercise's units or currency doesn't convert its numbers.
- An import adds all of its trees or none, and never replaces a tree. It leaves out a column whose heading it doesn't know, such as "Timber volume". But if that heading speaks of protection, and no other column says which trees are protected, the sheet is refused.
- A plan passes if it meets every target. A target's limits are included, and are compared exactly, with no rounding.
- A plot with no trees has no verdict and no gauges. My plan points to entering the trees, and "Mark a plan of your own that passes" isn't done until there's one.
- An exercise has up to 20 targets, and one on each subject. Each species and each large-tree diameter is a subject of its own.
- An exercise needs a tree and a target before it opens, and no target may ask to keep more than the plot has, or to cut more than its unprotected trees. Only a draft can be deleted.
- Copying an exercise asks first, and its box "Bring my ticks and notes" always starts off. Either way the copy is a draft with the same details, trees and targets, and no trainees.
- A forester who is demoted still runs the exercises that they started. One who is disabled can't, so they should close them first.
- A percentage is shown to one decimal. It's rounded down, or up if it's over a target's upper limit, so that a near miss never looks like a hit.
- In the chart of sizes, a tree on the boundary between two classes is in the larger.
- The map shows the trees that have both an east and a north. The picture of the woodland guesses heights from diameters, and scatters the trees unless they all have positions.
- The tree that divided the class most is the one nearest an even split, and trees that tie go by number. The forester's plan isn't counted with the class's.
- A note has up to 300 characters, and a plan's notes come to 100,000 bytes at most. An account may make 50 calls a second, and a page that's over that waits.
- Saying that a plan is finished doesn't lock it, and is refused unless the saved ticks are those on the screen. Removing a trainee deletes their plan and changes the class's code.
- On the class's map, a tree is shown as divided if at least a third of the plans are on each side.
- With no signal, an open page still takes ticks, and keeps them on the device. It then asks the person to save them or discard them, and they only count if they're saved before closing. A forester can't press Close on a device that has unsaved ticks of their own. Notes need a signal.
- The notice about unsaved ticks names their trees in order of number, each with whether it would be cut or kept. Past ten trees it counts the rest. Discard forgets all the ticks that the notice counts and no others, needs no signal, and shows the saved plan. After closing, it's the only button, and just clears the notice.
