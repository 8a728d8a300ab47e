# Mark the Practice Stand

A web app for teaching how to thin a woodland, written in Stet. A forester enters or imports a plot's numbered trees, sets targets, and gives the class a code. Trainees walk the plot with their phones, star their crop trees and tick the trees that they would cut, in a list or on a map. Each sees the woodland that they'd leave behind, its tree sizes before and after, how far each crop tree is released, and the targets that they meet. Once the forester closes the exercise, everyone sees which trees divided the class most, which were chosen as crop trees, and what the forester would have done. Each trainee then sees where their plan differs from the forester's, which the forester can see all along.

## Starting it

    ADMIN_EMAIL=you@example.com ADMIN_PASSWORD='a long password' stet run --watch

Open http://127.0.0.1:8081, sign in as that admin, and press **Try a sample plot**. That needs Node 22.15 or later.

Anyone can create a trainee's account, with a code that's mailed to them, and `stet run` prints the mail. An admin is a forester too, and makes others foresters under People. Admins can demote or disable each other. The first is called "Admin", and anyone can change their own name under Your account. [NOTES.md](NOTES.md) says who may do what.

## The headings that Import knows
A heading has to begin with one of its column's names, which may follow "Tree", and every other word in it has to be in that column's row. **Any other heading is left out.** Capitals, punctuation and numbers don't matter, except that a value in thousands, such as "£000", isn't known.

| Column | Names | Other words | Units |
|-|-|-|-|
| Number | number, no, nr, tree, tag, id | number, no, nr, tag, id | |
| Species | species | name, code | |
| Diameter | diameter, dbh | at, breast, height, dbh | cm, in, " |
| Timber value | value, timber | value, worth, in, US, Swiss | USD, $, EUR, €, GBP, £, CHF, Fr, SFr |
| Wildlife | wildlife, habitat | value, worth, points, score, habitat, wildlife, % | |
| Protected, optional | protected | tree, trees, status, flag, yes, no, y, n, true, false, t, f, x, or, if, blank | |
| East and north, optional | east, x, and north, y | its own names, easting or northing, coordinate, coordinates, coord, position, pos, location, offset, distance, axis, from, of, plot, corner, center, centre, origin | m, ft, ', and these, which are always refused: mm, cm, dm, km, in, ", yd, chains, ° |

A unit may follow "in", and the usual ones may be spelled out, as in "Diameter in centimetres" or "Value (euros)". **One that isn't the exercise's has the sheet refused,** and nothing is converted. A heading with no unit means the exercise's own. With a unit that isn't in its row, such as "DBH (mm)" or "Value (¥)", a heading is left out like any other. The sheet is then refused if it's short of a required column, or if that heading speaks of protection and there's no Protected column.

## Limits
- **Which trees compete is a rule of thumb for crowns that touch.** Crowns aren't measured. Another tree competes with a crop tree if its diameter is at least half the crop tree's, and they're at most ten times the sum of their diameters apart. That's 6 m for 40 cm and 20 cm, or 20 ft for 16 in and 8 in. It needs every tree's position.
- **The picture of the woodland bends positions to keep each star in view.** A crop tree is drawn in front of nearer trees, and moves aside if another crop tree would hide its star. With very many stars, all the trees are drawn smaller.
- **A map moves a crowded tree's marker a little, and hides one that it has no room for.** A marker moves by under 4% of the plot's longer side, and shrinks no further than can be read on a phone at the largest zoom, which is 16 times. Up to 37 trees fit around one spot. A tree is never hidden unless at least eight others stand within a tenth of the longer side, and 1,000 that are spread over a square plot all fit. The map says which trees it hides, and they can still be marked in the list. Competitors and releases use the true positions.
- **An exercise may open before any plan is known to pass.** Each target is only checked by itself, so targets can clash, or leave a range that no plan hits without cutting a protected tree. Each possible crop tree is judged by itself too, though some may compete with each other. The forester is warned while their own plan doesn't pass.
- **Only its forester closes an exercise, and by hand.** There's no closing time, and an admin can't do it for them. If they were disabled, they must be enabled again to do so.
- **Even a class of two gets its counts.** Classmates are never named, but in so small a class the results tell each trainee what the other did.
- **A phone can't tell a tick that never arrived from one that was saved without its hearing, and then undone on another device.** It says of both that they couldn't be saved, names up to ten of their trees, and lets the person choose "Save now" or "Discard" for them all. Discard only forgets them on that phone, so it doesn't take back a tick that the server has. With no signal, it shows the saved plan as the phone last heard of it. All this holds for stars too.
- **One device can't know what another hasn't saved.** An unsaved tick or star only knows its tree's number. So a device that has one in a draft can't renumber or delete that draft's trees, but another device can, and "Save now" then marks whichever tree has that number. A forester should save or discard on every device before renumbering.

## What's proved, and what's tested

    stet prove --thorough
    stet test --thorough --scripts    # the scripts need Python 3 and Chromium

The proofs are about the rules, and about what the server saves and sends. **What a screen shows is only tested,** against answers that were worked out by hand. That goes for every gauge, chart, map, list and message, and for the spreadsheet. So is whether the page sends the server just what was chosen. Generated plots also test that no marker covers another, and that each tree is either on the map or listed as hidden.

### Judging a plan
These take the plot's numbers as they were saved. **That an edit or an import saves the right numbers is only tested,** and so is how Import reads headings and their units.

| Proved | Only tested |
|-|-|
| Every tree is either cut or kept | The totals before and after a thinning |
| A plan that cuts a protected tree fails. Any other plan passes just if it meets every target. Targets are measured exactly, with their limits included | A plot with no trees gets no verdict |
| Trees compete just as the rule under Limits says, in either system of units. A crop tree's release is the share of its competitors' basal area that's cut, rounded down. With no competitors, it has no release | |
| A tree counts toward the crop tree target just if it's starred and kept, has the species, value and release that are asked for, and has no starred competitor. None counts if any tree lacks a position, or if nothing is cut. For one that doesn't count, every reason is found, and no false one | |
| Stars change no other target | |
| The crop tree target is found to be within reach just if every tree has a position, and enough trees could each count with all their unprotected competitors cut | Whether other targets are within reach. An exercise can't open with one that isn't |

### Marking trees
| Proved | Only tested |
|-|-|
| Until closing, the server accepts a tick or a star on any of the plot's trees, and the rest of that plan stays as it was. A tick takes away that tree's star, and a star its tick | Ticks and stars survive races, lost replies, restarts and a lost signal. The notice names the unsaved ones, and Discard forgets just those |
| No saved plan has a tree both starred and cut | The same for a phone's unsaved changes |
| A saved plan only marks trees that are in its plot | A forester's marks follow a tree that's renumbered |
| | A device's unsaved marks hold up renumbering and deleting. On the map, a double tap changes no mark, and taps on different trees all count |
| Writing a note or finishing changes no tick or star. Finishing is refused unless the ticks and stars that are sent with it match the saved ones | |
| Writing a note never takes a plan's notes past 100,000 bytes | A note that fits is accepted. How much of the disk one trainee can take |

### Who can change what
| Proved | Only tested |
|-|-|
| Only a forester can start an exercise, and only that forester can change it | Accounts, roles and invitations |
| Trees and targets only change in a draft, and a draft never has a trainee | |
| Joining takes the exercise's code, and a newcomer only gets in while it's open | The right code is accepted, however it's spaced or capitalized, and an old one stops working |
| Only its author can change a plan, and only the exercise's forester can remove one. Removing a trainee deletes their plan and no other. Joining again, or going back to a draft, changes no plan | |
| The server always lets a signed-in forester close their own open exercise. After that, nobody can reopen it, or change it, its trees or its plans | Closing during a crash |
| A copy has all of its forester's ticks, stars and notes if they ask for them, and otherwise none. Copying adds or changes no other plan | The box that asks starts off. The copy has the same details, trees and targets |
| Changing your name changes nobody else's, and no exercise, tree or plan | The name that was typed is saved, and replaces the old one everywhere |

### Who can see what
These cover the requests that they name. **That no other request gives away a plan or a name is only tested.**

| Proved | Only tested |
|-|-|
| The check on who may see, mark, prepare, lead or copy an exercise lets in just the people who may at that stage | Outsiders can't list an exercise's trees, or copy it |
| Only an exercise's forester is sent its code with it, or its list of trainees. That list has each trainee's own email address and verdict | The list's progress, trees cut, harvest, wildlife and number of targets met |
| Asking for someone's plan gives their plan, unless it's hidden or isn't there. A trainee never gets a classmate's, and gets the forester's only after closing | After closing, nothing that a trainee is sent says which classmate made which choices |
| Until an exercise closes, other people's choices in it make no difference to what a trainee is sent, even in a refusal. That covers asking for exercises, trees, plans, results or the list of trainees, and joining, ticking, starring, writing a note and finishing | |
| Classmates' names make no difference to what a trainee is sent of an exercise, its trees, a plan or the results, even after closing | A trainee is never sent a classmate's email address |

### Results and comparisons
| Proved | Only tested |
|-|-|
| After closing, everyone in the exercise gets the results, and nobody else does. A trainee's plan counts once if it's finished, or cuts or stars a tree. The forester's doesn't count | Each plan's income and wildlife points |
| The results have every tree, with how many counted plans cut it, kept it and starred it. Those nearest an even split come first, and ties go by number. The counts of each verdict, and of the plans that met each target, are right | |
| The results' crop trees are just those that a counted plan or the forester starred. The most starred come first, and ties go by number | The page takes the forester's stars from the right plan |
| A comparison lists just the trees that two plans mark differently, once each and with both marks. There's no comparison just if the forester cuts and stars nothing | The page compares the right two plans, lists the trees by number, and keeps up with changes. The forester's own plan has no comparison, and looking at one changes nothing |
| In the list of trainees, "Differences" is the number of those trees. It's blank just if the trainee hasn't started, or the forester has marked no tree | Sorting by it |

### Where the proofs stop
- **They say nothing of crashes, or of how long a reply takes.** They take Stet's store and sign-in on trust, and leave out the limit on calls, which can make one wait.
- **They cover what this release saves.** A new server's data follows these rules, and every change keeps it so. Data that another release saved is only checked, when the server starts.
- **Two rules aren't proved, but are checked at every save:** each tree belongs to an exercise, and only a forester sets someone else's name. The proved rules in src/state_rules.stet are checked then too.
- **They don't hide a plan that a forester brings to a copy.** Whichever class closes first sees it.
- **The compiler checks that only two functions can read a saved plan,** besides the checks at each save. It doesn't follow what their callers do with it.
- **The compiler checks that forgetting unsaved ticks never calls the server.** That Discard does nothing more is only tested.
- **The page makes each comparison itself,** from the two plans. So a trainee can't have one until they may read the forester's plan. Reading a plan, or the list of trainees, can't change what's saved.

With `--thorough`, each of seven races runs for 128 seeds, which is a sample of its orders. A script runs a class of 30 through a plot of 1,000 trees on the built server, and another has one trainee write as much as they can.

## Reading the code

- share/ has what both sides use. Start with thinning.stet, which judges a plan, crop.stet, which measures a release, comparison.stet and division.stet.
- src/ is the server. state.stet is what's saved, state_rules.stet is how that may change, access.stet says who may see and do what, and privacy.stet proves that choices and names stay hidden. Most of its .tests files open the real page against the real server.
- site/ is the page, which starts in site/src/app.stet.
- package.stet limits what the server and the page can access.

The page uses Stet's look, data_table, zoomable, uploads, icons, dialog, toasts, tabs, menus, tooltips and combobox. It leaves these:
- **data_table's rows, for ticking.** Its search, order and pages are used, under tiles that are easier to hit outdoors. A plan's crop trees use its pages too, as a list, since each has sentences that wouldn't fit in a cell.
- **data_table's grid, for correcting trees.** A paste into it changes many rows at once, while a form can ask about a clash with another device, and works on a phone. Whole sheets go through Import.
- **tabs, for an exercise's sections.** Each has its own address, so they're links.

Stet has no part for charts, so those are drawn here.

## Putting it online
Stet's pages are experimental, and `stet doc KNOWN.pages` lists their known bugs.

For a hosting service, run `stet release --verify --target x86_64-linux-gnu` and then `stet deploy docker`, which adds a Dockerfile and out/backup. Ship everything in out/, and give it these settings. `stet doc DEPLOY BACKUPS` has the rest.
- HOST=0.0.0.0 serves other machines, and PORT is 8080 by default. HOSTS lists the names that people call it by, separated by commas, such as notes.example.com or a router's nas.lan or nas.fritz.box. The server refuses any other, apart from an address or a local name such as localhost.
- STET_BEHIND_PROXY=https says that a proxy in front of it handles TLS. With no proxy, as on a local network, set it to `none`. Passwords and cookies then travel unencrypted.
- DATA is the folder that it saves in, which has to be on a disk that lasts. After the first start, set DATA_THERE=1, so that it won't start empty if that disk is missing. Back it up with `out/backup --from FOLDER --to NEW_FOLDER`, and never with cp.
- ADMIN_EMAIL and ADMIN_PASSWORD add an admin. Use an address that's yours, since its mail can reset the password. If no admin can sign in, a new address adds another.
- SMTP is the mail relay's HOST:PORT, and SMTP_LOGIN is user:password@HOST if it needs a login. MAIL_FROM is the sender's address, and SITE_URL is where a mail's links lead.
