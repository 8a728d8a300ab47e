# Mark the Practice Stand

This web app teaches forestry trainees how to thin a woodland, which means cutting some trees to benefit the rest. It's written in Stet.

A forester enters a real plot's numbered trees and sets targets for the thinning. Trainees then walk the plot with their phones. They tick the trees that they would cut, and star their crop trees, which are the ones that they want to give room to. Each sees the woodland that they'd leave behind, and the targets that they meet. When the forester closes the exercise, everyone sees which trees divided the class most, and what the forester would have done.

## Running a class

You need Stet, and Node 22.15 or later. Start the app from this folder:

    ADMIN_EMAIL=you@example.com ADMIN_PASSWORD='a long password' stet run --watch

The first build takes a minute or two. You'll play both the forester and a trainee.

1. Open http://127.0.0.1:8081, and sign in with that address and password. You're an admin, which makes you a forester too.
2. Press **Try a sample plot**. That makes a draft with 62 trees and seven targets.
3. Go to **My plan**. Star trees 5, 12, 17 and 27, and tick 4, 8, 11, 13, 18, 24, 28, 29, 31, 49 and 62. It says "11 cut, 51 kept" and "Meets every target".
4. Tick 48 too, which is protected. It says "12 cut, 50 kept" and "Fails: cuts a protected tree". Untick it again.
5. Go to **Class**, and press **Open the exercise**. It shows the class's code.
6. Open the same address in a private window, and press **Create an account**. Enter ann@example.com, the name Ann and a long password, and press **Join**. The terminal prints a mail called "Your code to join". Enter the code that's in it, and press **Join** again.
7. As Ann, enter the class's code under "Join a class", and press **Join**. Star tree 5, and tick 4 and 8. It says "2 cut, 60 kept" and "Meets 4 of 7 targets". Press **I've finished**.
8. The forester's window now says "1 of 1 finished". Press **Close the exercise**, and then **Close it**.
9. The forester is taken to **Results**, which counts one plan and lists trees 5, 12, 17 and 27 as crop trees. Ann's plan is now locked, and says that it "Differs on 12 of 62 trees" from the forester's. She has Results too. It says "The class agreed on every tree", since it takes two trainees to divide a class.

For a plot of your own, press **New exercise**. Add or import its trees under **Plot**, and set its targets under **Targets**. Anyone can create a trainee's account, and an admin makes others foresters under **People**. Admins can demote or disable each other. The first is called "Admin", and anyone can change their own name under **Your account**. [NOTES.md](NOTES.md) says who may do what, and has the finer rules.

## What's proved, and what's only tested

A proved rule holds for every input, and a tested one for the cases that were tried. These commands check both, in about 20 minutes:

    stet prove --thorough
    stet test --thorough --scripts    # the scripts need Python 3 and Chromium

### The brief's rules
All four of [SPEC.md](SPEC.md)'s rules are proved.
1. **Every tree counts as either cut or kept.**
2. **Cutting a protected tree fails the plan,** whatever else it achieves. Any other plan passes just if it meets every target.
3. **Trainees can't see the forester's choices or the class counts until the exercise closes.** Until then, other people's choices make no difference to what a trainee is sent, even in a refusal. The proof covers asking for exercises, trees, plans, results or the list of trainees, and joining, ticking, starring, writing a note and finishing. That no other request gives away a plan or a name is only tested.
4. **Nobody can revise after closing.** Nobody can reopen the exercise either, or change it or its trees. Closing during a crash is only tested.

**What a screen shows is only tested,** against answers that were worked out by hand. That goes for every chart, map, list and message, and for the spreadsheet. So is what the page sends, including all that it does with taps and unsaved marks.

### What else is proved
- **Targets** are measured exactly, with their limits included. Stars change no target but the one for crop trees.
- **Crop trees** have just the competitors that the rule under Limits gives. A release is the share of those competitors' basal area that's cut, rounded down. A tree counts toward the target just if it's starred and kept, has the species, value and release that are asked for, and has no starred competitor. None counts if any tree lacks a position. For one that doesn't count, every reason is found. The target is within reach just if every tree has a position, and enough trees could each count with all their unprotected competitors cut.
- **A tick or a star** on any of the plot's trees is accepted until closing. Each takes away the other on that tree, and changes nothing else. Finishing is refused unless the marks that are sent with it match the saved ones. A plan's notes never grow past 100,000 bytes.
- **An exercise** can only be started by a forester, and changed by that forester. Its trees and targets only change in a draft, which never has a trainee. A newcomer needs its code, and only gets in while it's open. A copy has the forester's marks and notes just if they ask for them.
- **A plan** can only be changed by its author, or removed by the exercise's forester. A trainee who asks for a classmate's is refused. Only the forester is sent the list of trainees, and classmates' names make no difference to what a trainee is sent of an exercise, its trees, a plan or the results.
- **The results** go to everyone in a closed exercise, and to nobody else. A trainee's plan counts once if it's finished, or cuts or stars a tree, and the forester's doesn't count. The counts for each tree, verdict and target are right, and the trees nearest an even split come first. The results' crop trees are those that a counted plan or the forester starred, with the most starred first. Ties go by number.
- **A comparison** lists just the trees that two plans mark differently. There's none just if the forester has marked no tree. "Differences", in the list of trainees, is the number of those trees, and is also blank for a trainee who hasn't started.

### What else is only tested
- An edit or an import saves the right numbers. The proofs take them as they were saved.
- Totals, such as a plan's income and wildlife points, are right, and the page compares the right two plans.
- An exercise can't open with a target that's out of reach. Finding that out is only proved for crop trees.
- Marks survive races, lost replies, restarts and a lost signal, and follow a renumbered tree. A note that fits is accepted.
- Accounts, roles, invitations and class codes work, and a copy has the same plot and targets.
- Outsiders can't list an exercise's trees. A trainee is never sent a classmate's email address, or anything that says which classmate chose what.

The proofs say nothing of crashes or speed, and take Stet's store and sign-in on trust. They cover what this release saves, and data from another release is only checked when the server starts. They don't hide a plan that a forester brings to a copy. Two rules are only checked at every save: each tree belongs to an exercise, and only a forester sets someone else's name.

## The headings that Import knows
A heading has to begin with one of its column's names, which may follow "Tree", and every other word in it has to be in that column's row. **Any other heading is left out.** Capitals, punctuation and numbers don't matter, except that a value in thousands, such as "£000", isn't known.

| Column | Names | Other words | Units |
|-|-|-|-|
| Number | number, no, nr, tree, tag, id | number, no, nr, tag, id | |
| Species | species | name, code | |
| Diameter | diameter, dbh | at, breast, height, dbh | cm, in, " |
| Timber value | value, timber | value, worth, in, US, Swiss | USD, $, EUR, €, GBP, £, CHF, Fr, SFr |
| Wildlife | wildlife, habitat | value, worth, points, score, habitat, wildlife, % | |
| Protected, optional | protected | tree, trees, status, flag, yes, no, y, n, true, false, t, f, x, or, if, blank | |
| East and north, optional | east, x, and north, y | its own names, easting or northing, coordinate, coordinates, coord, position, pos, location, offset, distance, axis, from, of, plot, corner, center, centre, origin | m, ft, ', and these, which are always refused: mm, cm, dm, km, in, ", yd, chains, ° |

A unit may follow "in", and the usual ones may be spelled out, as in "Diameter in centimetres" or "Value (euros)". **One that isn't the exercise's has the sheet refused,** with that heading and the unit that the exercise uses. Nothing is converted. A heading with no unit means the exercise's own. With a unit that isn't in its row, such as "DBH (mm)" or "Value (¥)", a heading is left out like any other. A sheet is refused if it's short of a required column, or if a heading that's left out speaks of protection and there's no Protected column.

## Limits
- **Which trees compete is a rule of thumb for crowns that touch.** Crowns aren't measured. Another tree competes with a crop tree if its diameter is at least half the crop tree's, and they're at most ten times the sum of their diameters apart. That's 6 m for 40 cm and 20 cm, or 20 ft for 16 in and 8 in. It needs every tree's position.
- **The picture of the woodland bends positions to keep each star in view.** A crop tree is drawn in front of nearer trees, and moves aside if another crop tree would hide its star. With very many stars, all the trees are drawn smaller.
- **A map moves a crowded tree's marker a little, and hides one that it has no room for.** A marker moves by under 4% of the plot's longer side, and shrinks no further than can be read on a phone at the largest zoom, which is 16 times. Up to 37 trees fit around one spot. A tree is never hidden unless at least eight others stand within a tenth of the longer side, and 1,000 that are spread over a square plot all fit. The map says which trees it hides, and they can still be marked in the list. Competitors and releases use the true positions.
- **An exercise may open before any plan is known to pass.** Each target is only checked by itself, so targets can clash, or leave a range that no plan hits without cutting a protected tree. Each possible crop tree is judged by itself too, though some may compete with each other. The forester is warned while their own plan doesn't pass.
- **Only its forester closes an exercise, and by hand.** There's no closing time, and an admin can't do it for them. If they were disabled, they must be enabled again to do so.
- **Even a class of two gets its counts.** Classmates are never named, but in so small a class the results tell each trainee what the other did.
- **A page can't be loaded with no signal.** One that's already open still takes ticks and stars. But a trainee who reloads it can't mark any more trees until the signal returns.
- **Results doesn't mention marks that missed the closing.** It shows the plan that was saved, so it may say "You kept it" of a tree that was ticked with no signal. Only that device's My plan tells the trainee, and the forester isn't told.
- **A phone can't tell a tick that never arrived from one that was saved without its hearing, and then undone on another device.** It says of both that they couldn't be saved, names up to ten of their trees, and lets the person choose "Save now" or "Discard" for them all. Discard only forgets them on that phone, so it doesn't take back a tick that the server has. With no signal, it shows the saved plan as the phone last heard of it. All this holds for stars too.
- **One device can't know what another hasn't saved.** An unsaved tick or star only knows its tree's number. So a device that has one in a draft can't renumber or delete that draft's trees, but another device can, and "Save now" then marks whichever tree has that number. A forester should save or discard on every device before renumbering.

## Reading the code

- share/ has what both sides use. Start with thinning.stet, which judges a plan, and crop.stet, which measures a release.
- src/ is the server. state.stet is what's saved, state_rules.stet is how that may change, access.stet says who may see and do what, and privacy.stet proves that choices and names stay hidden. Most of its .tests files open the real page against the real server.
- site/ is the page, which starts in site/src/app.stet. A mark waits in unsaved_marks.stet until sending.stet has had it saved, and map_taps.stet tells a tap from a double tap.
- package.stet limits what the server and the page can access.

The page uses Stet's look, data_table, zoomable, uploads, icons, dialog, toasts, tabs, menus, tooltips and combobox. It leaves these:
- **data_table's rows, for ticking.** Its search, order and pages are used, under tiles that are easier to hit outdoors. A plan's crop trees use its pages too, as a list, since each has sentences that wouldn't fit in a cell.
- **data_table's grid, for correcting trees.** A paste into it changes many rows at once, while a form can ask about a clash with another device, and works on a phone. Whole sheets go through Import.
- **tabs, for an exercise's sections.** Each has its own address, so they're links.

Stet has no part for charts, so those are drawn here.

## Putting it online
Stet's pages are experimental, and `stet doc KNOWN.pages` lists their known bugs.

For a hosting service, run `stet release --verify --target x86_64-linux-gnu` and then `stet deploy docker`, which adds a Dockerfile and out/backup. Ship everything in out/, and give it these settings. `stet doc DEPLOY BACKUPS` has the rest.
- HOST=0.0.0.0 serves other machines, and PORT is 8080 by default. HOSTS lists the names that people call it by, separated by commas, such as notes.example.com or a router's nas.lan or nas.fritz.box. The server refuses any other, apart from an address or a local name such as localhost.
- STET_BEHIND_PROXY=https says that a proxy in front of it handles TLS. With no proxy, as on a local network, set it to `none`. Passwords and cookies then travel unencrypted.
- DATA is the folder that it saves in, which has to be on a disk that lasts. After the first start, set DATA_THERE=1, so that it won't start empty if that disk is missing. Back it up with `out/backup --from FOLDER --to NEW_FOLDER`, and never with cp.
- ADMIN_EMAIL and ADMIN_PASSWORD add an admin. Use an address that's yours, since its mail can reset the password. If no admin can sign in, a new address adds another.
- SMTP is the mail relay's HOST:PORT, and SMTP_LOGIN is user:password@HOST if it needs a login. MAIL_FROM is the sender's address, and SITE_URL is where a mail's links lead.
