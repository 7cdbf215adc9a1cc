# Fire Climbing the Hill

This is the firing board of a village's climbing kiln, whose chambers are stoked one after another for days. It tells the crews who are resting when they'll be needed, and whether the wood will last.

The kiln master plans the firing. Stokers check in from their phones with the wood that they've burned and the state of the test cones, and the master declares each chamber finished. The board works out the rest from the plan and the pace so far, and emails each stoker before their turn. NOTES.md has the exact rules.

## Run a first firing
You need Stet, and Node 22.15 or later. Start the server from this folder:

    ADMIN_EMAIL=you@example.com ADMIN_PASSWORD=choose-a-long-one stet run --watch

This example has you do everyone's job, so it only takes a few minutes.

1. Open http://127.0.0.1:8081, and sign in with that address and password. You're the kiln master.
2. Open **Crews**, and add two crews, Pine and Cedar.
3. Open **Plan**, which suggests five chambers that need 375 bundles in all, from a stack of 420. Use **Add a crew** to give the Firebox to Pine and the Second chamber to Cedar, and press **Put it on the board**. The board says "The wood should last", with 45 bundles to spare.
4. Press **Light the kiln**, and then **It's lit**. The Firebox is planned for 16 hours, so the board says "Cedar is needed in 15 h 59 min", and counts down.
5. Under **Check in**, enter 175 bundles, choose **Bent** for both cones, and press **Check in for Firebox**. The board says "Cedar is needed any moment now".
6. Press **Finish Firebox**, and then **It's finished**.

The Second chamber is now burning, and Cedar is stoking. The Firebox was planned for 140 bundles and took 175, so the forecast allows the other chambers 25% more wood. The board shows 175 bundles burned, 245 left and 295 still needed, and warns that you're "50 bundles short". It also allows 50% less time than planned, which is as far as a quick chamber can cut it.

For a real firing, invite the stokers under **People**, and put them in crews. A chamber can have a rota of several crews, which relieve each other in shifts. Every firing that's lit is kept under **Records**. `stet run` prints the mail instead of sending it, and saves in the folder data/.

## What's proved
The proofs are all about the server.

### The brief's rules
- Chambers finish one at a time and in order, and they stay finished.
- Only a master finishes a chamber, and only if each side's latest report says that its cone is bent.
- A check-in that's accepted is saved once, as it was sent. All its wood counts for the chamber that it names and for no other, even if that chamber is finished. That the page names the chamber that its screen showed is only tested.
- Two stokers' entries both count. An entry is never changed or removed, except that its author or a master can strike it out, and it then counts for nothing.
- The paces, each unfinished chamber's times and wood, and each crew's expected turns are worked out as NOTES.md describes. No resting crew is given a start that has passed.
- A shortage is reported exactly when the forecast needs more wood than is left. It says by how much, and where and when the pile would run out.

### The other rules
- **Who may do what.** Only a master changes a firing or the crews, except that a relief can take over. Only a stoker or a master writes in the log, in their own name. A newcomer is refused the board and a firing's record. Only you set your phone number, and how long before a turn you're emailed. The one function that can read a number gives it only to its owner or a master.
- **What's accepted.** A check-in, a delivery, striking out, lighting, finishing, declaring a count right, handing over and ending a firing are each accepted exactly when NOTES.md allows it. Each saves what was asked, and nothing else in the app's tables. A new plan that's accepted is saved as it was sent.
- **History.** A lit firing is never deleted, and keeps its chambers and the plans of those that are finished. A firing is only added when the others are over. A crew that's in a plan or has worked a turn stays, and so does a declared count.
- **A finish's time.** It's now, or a given time up to 3 hours ago when both cones stood reported as bent. A given time is never before the start of the chamber, or of a turn that it ends.
- **Turns.** The crew changes only by a handover within the rota, or when it isn't in the burning chamber's rota. The turns worked have no gap or overlap, and their starts are never rewritten. Who is on changes no chamber's times or wood.
- **Wood.** What's left is the stack and the deliveries, less what was logged and what's taken as burned, and is never below zero. Only an uncounted chamber has wood taken as burned, up to its share. After its first hour, and until both its cones are bent, a chamber is expected to burn at least as fast as its log shows.
- **What the page is sent.** The board and a firing's record have those figures, from all of that firing's entries and no others.
- **Which mail is due.** Given the server's note of someone's last mail, a call or "can rest" is due exactly when its rule says, with the board's start for the crew. A call has the board's word on the wood. "Hasn't taken over" is due to the relief and the masters who haven't had it, exactly when the relief is 15 minutes overdue. Nobody who is shut out or wants no mail is due any.

### Where the proofs stop
- They cover one call at a time. They say nothing of a call that panics or of data that another release saved, and they take Stet's store and sign-in on trust.
- They take the "latest" entry or firing to be the last in the order of ids. That a new id sorts last is only tested.
- They show that the forecast follows its rules, and not that a real kiln will.

Some things are checked at run time. The rules on saved data run again before each change, and a count, a note or a plan has to fit its limits when it arrives. That the crew that's on is in the burning chamber's rota is checked whenever a firing is made or read.

## What's only tested
- Everything on the page is only tested. That includes its words and figures, and that a half-made check-in or plan outlasts a reload or an outage.
- The details that the page is sent are only tested, such as who saw each cone, the log's lines, the handover's buttons, each crew's total time and the roster.
- Tests show that a mail that's due goes once, to the right address, and is then noted, across restarts and while the relay is down. They also show that a note keeps up with its turn as the fire runs early or late.
- Tests show that a lost reply, a restart or several people acting at once neither drops nor doubles an entry.
- Tests show that visitors and newcomers learn nothing of the kiln by any route, and that no reply tells a stoker another's email address or phone number.
- Accounts and invitations are only tested. So are which plans and changes to crews are accepted, and that a changed plan has the master's changes.
- Turning times into the kiln's is only tested, and so is reading an older release's plans and firings.

## Limits that you can meet
- **An all-clear on the wood can be wrong.** The board only knows what's logged. If a chamber is finished or both its cones are bent, and less than half its share of the plan is logged, the board takes it to have burned that share, and says so. But 50 bundles logged for a share of 100 are believed, even if all 100 were burned. A share is never more than the plan, and until a chamber's cones are bent, its unlogged wood still counts as left. When it's close, go and count the pile.
- **A check-in that stays unconfirmed for over 23 hours can be logged twice.** The page warns once, and a further press logs it again. Look in the log first, and strike out any repeat. Until a check-in is confirmed, its form takes nothing more.
- **Mail may not wake anyone,** since that's up to their phone. A mail can arrive twice if the server stops just as the relay takes it, and one that the relay refuses for good only shows in the server's log.
- **Removing a master doesn't remove the masters that they brought in.** Open invitations as a master become a stoker's, but accounts that have joined aren't touched, so look through People.
- Lighting the kiln, finishing a chamber, declaring its count right and ending a firing can't be undone. A finish can be given a time at most 3 hours ago.
- All times are the kiln's, in Japan, wherever the reader is. The app is in English, though names and notes can be in any script.
- A plan has 1 to 20 chambers, and a stack of up to 99,999 bundles. Each chamber has 0.5 to 99 hours, 1 to 9,999 bundles, and a rota of up to six different crews. A shift is 1 to 12 hours. Hours go in tenths.
- A check-in has up to 999 bundles and a note of up to 300 characters, and a delivery has up to 9,999 bundles.
- A name has up to 100 characters for a person, 40 for a firing or a chamber, and 30 for a crew.

## Finding your way
Run the tests with `stet test`, and the proofs with `stet prove`. After changing a saved type, run `stet accept`.

- src/plan, firing and kiln_log.stet are what's saved. src/state and rules.stet say how it may change, and src/access.stet says who may do what.
- src/uncounted, pace, forecast, turns, woodpile and overdue.stet work out what's ahead, as pure functions. src/finish_time.stet decides on a time that's given for a finish.
- src/wake_up.stet has the rules for a call, from its mail to its end. src/wake_up_steps.stet applies them to each person, by the forecast in mail_outlook.stet, and wake_up_letters.stet words the mail. src/wake_up_mail and overdue_mail.stet watch the clock, and send through mail_relay.stet.
- src/routes.stet lists the files whose queries and mutations the page calls. The page starts in site/src/app.stet.
- Each .tests file is named for its subject, and what they share is in src/test_helpers/. Most scenes start from village.tests there.

The page uses Stet's look, data tables, dialogs, menus, toasts, tooltips, icons and kept drafts, and extra/sortable for a rota. It leaves out two parts that might have fitted:
- It doesn't use widgets/relative_time, which goes by the phone's clock and zone, since the board goes by the kiln's.
- It doesn't use widgets/combobox, since a village has few enough crews for a menu, and MultiSelect's chips can't be put in order.

## Putting it online
Stet's pages are still experimental.

For a hosting service, run `stet release --verify --target x86_64-linux-gnu` and then `stet deploy docker`, which adds a Dockerfile and out/backup. Ship everything in out/, and give it these settings:
- HOST=0.0.0.0 serves other machines, and PORT is 8080 by default. HOSTS lists the names that people call it by, separated by commas, such as kiln.example.com or a router's nas.lan. The server refuses any other, apart from an address or a local name such as localhost.
- STET_BEHIND_PROXY=https says that a proxy in front of it handles TLS. With no proxy, as on a local network, set it to `none`. Passwords and cookies then travel unencrypted.
- DATA is the folder that it saves in, which has to be on a disk that lasts. After the first start, set DATA_THERE=1, so that it won't start empty if that disk is missing. Back it up with `out/backup --from FOLDER --to NEW_FOLDER`, and never with cp.
- ADMIN_EMAIL and ADMIN_PASSWORD add a kiln master, and a new server has none without them. Use an address that's yours, since its mail can reset the password. If no master can sign in, a new address adds another.
- SMTP is the mail relay's HOST:PORT, and SMTP_LOGIN is user:password@HOST if it needs a login. MAIL_FROM is the sender's address, and SITE_URL is where a mail's links lead.
