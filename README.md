# Mark the Practice Stand

A web app for teaching how to thin a woodland, written in Stet. A forester enters or imports a plot's numbered trees, sets targets, and gives the class a code. Trainees walk the plot with their phones, star their crop trees and tick the trees that they would cut, in a list or on a map. Each sees the woodland that they'd leave behind, its tree sizes before and after, how far each crop tree is released, and the targets that they meet. Once the forester closes the exercise, everyone sees which trees divided the class most, which were chosen as crop trees, and what the forester would have done. Each trainee then sees where their plan differs from the forester's, which the forester can see all along.

## Starting it

    ADMIN_EMAIL=you@example.com ADMIN_PASSWORD='a long password' stet run --watch

Open http://127.0.0.1:8081, sign in as that admin, and press **Try a sample plot**. That needs Node 22.15 or later.

Anyone can create a trainee's account, with a code that's mailed to them, and `stet run` prints the mail. An admin is a forester too, and makes others foresters under People. Admins can demote or disable each other. The first is called "Admin", and anyone can change their own name under Your account. [NOTES.md](NOTES.md) says who may do what.

## Limits
- **Which trees compete is a rule of thumb for crowns that touch.** Crowns aren't measured. Another tree competes with a crop tree if its diameter is at least half the crop tree's, and they're at most ten times the sum of their diameters apart. That's 6 m for 40 cm and 20 cm, or 20 ft for 16 in and 8 in. It needs every tree's position.
- **The picture of the woodland bends positions to keep each star in view.** A crop tree is drawn in front of nearer trees, and moves aside if another crop tree would hide its star. With very many stars, all the trees are drawn smaller. The map has the true positions.
- **An exercise may open before any plan is known to pass.** Each target is only checked by itself, so targets can clash, or leave a range that no plan hits without cutting a protected tree. Each possible crop tree is judged by itself too, though some may compete with each other. The forester is warned while their own plan doesn't pass.
- **Only its forester closes an exercise, and by hand.** There's no closing time, and an admin can't do it for them. If they were disabled, they must be enabled again to do so.
- **Even a class of two gets its counts.** Classmates are never named, but in so small a class the results tell each trainee what the other did.
- **A phone can't tell a tick that never arrived from one that was saved without its hearing, and then undone on another device.** It says of both that they couldn't be saved, names up to ten of their trees, and lets the person choose "Save now" or "Discard" for them all. Discard only forgets them on that phone, so it doesn't take back a tick that the server has. With no signal, it shows the saved plan as the phone last heard of it. All this holds for stars too.

## What's proved, and what's tested

    stet prove --thorough
    stet test --thorough --scripts    # the scripts need Python 3 and Chromium

| Proved | Only tested |
|-|-|
| A plan divides the plot so that each tree is either cut or kept | The totals, charts and pictures that are made from that |
| A plan that cuts a protected tree fails. Any other passes just if it meets every target. Each kind of target is measured exactly, with its limits included | The gauges, showing no verdict while a plot has no trees, and refusing to open an exercise whose target is out of reach |
| Which trees compete with a crop tree is just as the rule above says, in either system of units. Its release is the share of their basal area that's cut, rounded down, and it has none if it has no competitors | The list of crop trees, the lines on the map, and that each star in the woodland is on its own tree and in view |
| A tree counts toward the crop tree target just if it's starred and kept, has the species, value and release, and has no starred competitor. None counts unless every tree has a position, or if nothing is cut. Every reason why one doesn't count is found, and no other. Stars change no other target | The words for those reasons |
| The check on that target passes just if every tree has a position, and enough trees could each count with all their unprotected competitors cut | That opening is refused when it fails, and the reason that's given |
| No saved plan has a tree both starred and cut | The same for a plan on a phone that has unsaved changes |
| Until closing, a tick or a star on any of the plot's trees is accepted, and changes only that tree in one's plan. Each takes the other away. A note or "I've finished" changes neither, and finishing is refused unless the saved ticks and stars are the ones that it names | That a tick or a star is saved through races, lost replies, restarts and a lost signal, and that the page names the ticks that it shows. Which trees the notice of unsaved ticks names, and which ticks Discard forgets |
| Its forester can always close an open exercise. No call can then change it, its trees or its plans, or reopen it | Closing during a crash |
| Trees and targets only change in a draft, and a draft never has a trainee. Joining takes the code, and a newcomer only gets in while the exercise is open | That the right code is accepted, how a typed one is tidied, and that an old one stops working |
| Only a forester can start an exercise, and only they can change it. Only its author can change a plan, and only the forester can remove one. Removing a trainee deletes their plan and no other, and joining again or going back to a draft changes none | That a forester's edits and imports save what was asked for. Accounts, roles and invitations |
| A copy has none of its forester's ticks, stars or notes unless the call asks for them, and then has them all. Copying adds or changes no other plan | That the box starts off and is what's sent, and that the copy has the same details, trees and targets |
| Changing a name changes nobody else's, and no exercise, tree or plan | That the name which was typed is accepted within the limits, and shows wherever the old one did |
| The check on who may see, mark, prepare, lead or copy an exercise lets in just those who may, at that stage. Only its forester can read its code or its list of trainees, which gives each their own email address and the verdict on their own plan | That outsiders can't list an exercise's trees or copy it. The other figures in the list of trainees |
| Asking for a plan gives that author's plan, and is refused only if it's hidden or isn't there. A trainee never gets a classmate's, and gets the forester's only after closing | That after closing, no reply tells whose plan is whose |
| Until closing, replacing anyone else's plan changes no reply or refusal that a trainee gets when they read exercises, trees, plans, results or the list of trainees, or when they join, tick, star, write a note or finish | The same for every other route, and for any that's added later |
| Before closing or after, no classmate's name makes any difference to what a trainee is sent when they read an exercise, its trees, a plan or the results | The same for every other route, and that none tells them a classmate's email address |
| The results are given to everyone in the exercise after closing, and to nobody else. They count each trainee's plan that's finished, or cuts or stars a tree, once, and not the forester's | Each plan's income and wildlife points in the results |
| The results list every tree with how many of those plans cut it, kept it and starred it, nearest an even split first and then by number. Their counts of each verdict and of each target's passes are right | The spreadsheet |
| The crop trees that are picked from the results are just those that a counted plan or the forester starred, the most starred first and then by number | That the page picks them with the forester's stars, and what it shows for each |
| A comparison lists just the trees that the two plans mark differently, once each, in the plot's order and with the mark that each plan gave. There's none just if the forester's plan cuts and stars nothing | That the page compares the right two plans, keeps up with them, goes by number, and shows the count and the pages. That the forester's own plan has no comparison, and that looking at one changes nothing |
| The list of trainees has the number of those trees for each. It's blank just if they haven't started, or the forester has marked none | The column that shows it, and sorting by it |
| Writing a note never takes a plan's notes past 100,000 bytes | That a note which fits is accepted, and how much of the disk one trainee can take |
| A plan only marks trees that are in its plot | That a forester's marks follow a tree that's renumbered |

Where the proofs stop:
- **They're about calls that return,** and not about panics or how long a reply takes. They take Stet's store and sign-in on trust, and leave out the limit on calls, which can make one wait.
- **They cover this build's changes.** It's proved that a new server's rows are valid, and that every change keeps them so: no draft has a trainee, each plan belongs to an exercise and marks only its trees, none of them both starred and cut, each exercise has its forester's plan, and each tree is under its own number. Rows that another release saved are only checked, when the server starts.
- **Two rules are only checked at run time,** at every save: that each tree belongs to an exercise, and that only a forester sets someone else's name. The proved rules in src/state_rules.stet are checked then too.
- **The compiler checks that only two functions can look inside a saved plan,** besides those checks. It doesn't follow a copy that they return. It also checks that the function which forgets unsaved ticks never calls the server. That Discard does nothing more is only tested.
- **A comparison has no call of its own.** The page makes it from the two plans, so a trainee can't have one until they may read the forester's. That and the list of trainees are queries, which can't change what's saved.
- **Nothing about what the page draws is proved,** so page tests read it back and compare it with answers that were worked out by hand.

With `--thorough`, each of seven races runs for 128 seeds, which is a sample of its orders. A script runs a class of 30 through a plot of 1,000 trees on the built server, and another has one trainee write as much as they can.

## Reading the code

- share/ has what both sides use. Start with thinning.stet, which judges a plan, crop.stet, which measures a release, comparison.stet and division.stet.
- src/ is the server. state.stet is what's saved, state_rules.stet is how that may change, access.stet says who may see and do what, and privacy.stet proves that choices and names stay hidden. Most of its .tests files open the real page against the real server.
- site/ is the page, which starts in site/src/app.stet.
- package.stet limits what the server and the page can access.

The page uses Stet's look, data_table, zoomable, uploads, icons, dialog, toasts, tabs, menus, tooltips and combobox. It leaves these:
- **data_table's rows, for ticking.** Its search, order and pages are used, under tiles that are easier to hit outdoors. A plan's crop trees use its pages too, as a list, since each has sentences that wouldn't fit in a cell.
- **data_table's grid, for correcting trees.** A paste into it changes many rows at once, while a form can ask about a clash with another device, and works on a phone. Whole sheets go through Import.
- **tabs, for an exercise's sections.** Each has its own address, so they're links.

Stet has no part for charts, so those are drawn here.

## Putting it online
Stet's pages are experimental, and `stet doc KNOWN.pages` lists their known bugs.

For a hosting service, run `stet release --verify --target x86_64-linux-gnu` and then `stet deploy docker`, which adds a Dockerfile and out/backup. Ship everything in out/, and give it these settings. `stet doc DEPLOY BACKUPS` has the rest.
- HOST=0.0.0.0 serves other machines, and PORT is 8080 by default. HOSTS lists the names that people call it by, separated by commas, such as notes.example.com or a router's nas.lan or nas.fritz.box. The server refuses any other, apart from an address or a local name such as localhost.
- STET_BEHIND_PROXY=https says that a proxy in front of it handles TLS. With no proxy, as on a local network, set it to `none`. Passwords and cookies then travel unencrypted.
- DATA is the folder that it saves in, which has to be on a disk that lasts. After the first start, set DATA_THERE=1, so that it won't start empty if that disk is missing. Back it up with `out/backup --from FOLDER --to NEW_FOLDER`, and never with cp.
- ADMIN_EMAIL and ADMIN_PASSWORD add an admin. Use an address that's yours, since its mail can reset the password. If no admin can sign in, a new address adds another.
- SMTP is the mail relay's HOST:PORT, and SMTP_LOGIN is user:password@HOST if it needs a login. MAIL_FROM is the sender's address, and SITE_URL is where a mail's links lead.
