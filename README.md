# Fire Climbing the Hill

The firing board of a village's climbing kiln. Stokers check in with the wood that they've burned and the state of the test cones, and the kiln master declares each chamber finished, giving the time if that was earlier. From the master's plan and the pace so far, the board tells each crew when it's needed and whether the wood will last, and emails resting stokers before their turn, and again if that call changes. Crews relieve each other in shifts, by each chamber's rota, and a relief that's overdue is reported. Every firing is kept as a record, with the turns that were worked. NOTES.md has the rules.

    ADMIN_EMAIL=you@example.com ADMIN_PASSWORD=choose-a-long-one stet run --watch
    stet test
    stet prove

Open http://127.0.0.1:8081, and sign in as the kiln master. Invite people or let them in, put them in crews, and plan a firing. `stet run` prints the mail that it would send, and needs Node 22.15 or later. The server also starts with no settings, but then has no master. A master can demote or disable any other.

## Wood that nobody logged
The board can't know what was burned. If a chamber is finished, or both its cones are bent, and less than half its share of the plan is logged, the board takes it to have burned that share. It says so beside the word on the wood, until the real count comes in or a master declares the count right. NOTES.md has the exact rule.

**That only catches a count that's far too low, so an all-clear can still be wrong.** With 50 bundles logged for a share of 100, the log is believed, even if all 100 were burned. A share is never more than the plan, even for a chamber that ran long or hungry. And until a chamber's cones are bent, its unlogged wood is still counted in the pile. When it's close, go and count the pile.

## What's proved
For every change that the server can make (`State.rules`, in src/state.stet):
- Chambers finish one at a time and in order, stay finished, and finish only by a master's change.
- A chamber finishes only if, for each side, the latest report that hasn't been struck out says that the cone is bent.
- A finish is saved for the moment of its change, unless it says when it was entered. It's then at most 3 hours earlier, and in a minute by which both cones had been reported bent. It isn't before its chamber started, or before the start of a turn that it ends.
- Only a master declares a count right, and only a finished chamber's, before the firing is over. It then stays so.
- A lit firing is never deleted, keeps its chambers, and keeps the plans of those that are finished. A new one is added only when the others are over.
- Only a stoker or a master writes in the log, in their own name, and for a chamber that the fire has reached. An entry is never changed or removed, except to be struck out by its author or a master.
- Only a master arranges the crews. A plan is only saved with crews that exist, and a crew that a plan names, or that has worked a turn, isn't removed.
- A turn's start is saved with the time and the chamber of the change that brings it, and is never changed or removed. If that's a finish, it's the finish's own time.
- The crew only changes by a handover, or because it isn't in the burning chamber's rota, and then the rota's first comes on.
- A handover is to another crew of that rota, is in the presser's name, and changes nothing else in the firing. The only change that someone who isn't a master can make to a firing is to hand it to their own crew, when that's the relief.
- Only you change your phone number or your notice.

For each call that writes:
- A stoker's check-in is accepted exactly when it says something, and the fire has reached its chamber. Wood that they bring in is accepted exactly while the kiln burns. Either is saved once, as it was sent and in their name.
- An entry's author or a master can always strike it out.
- A master can finish a chamber exactly when it's the burning one, both its sides are ready, and any time that they give is one that NOTES.md allows. Their word is then saved with their name, for now if they gave no time. Otherwise it's for the latest such minute on the kiln's clock, with when it was entered. They can light any planned firing and end any burning one, and that's saved too.
- A master can declare a count right exactly when the kiln burns, the chamber is finished and the count is still the one that they sent. That's saved for that chamber alone.
- A handover is accepted exactly when the kiln burns, the turn that it names is under way, the crew is another in the burning chamber's rota, and it comes from a master or someone in that crew as the relief. It's then saved.
- A new plan that's accepted is saved as it was sent, and a changed one as the reply gives it.
- None of these changes any other row of the app's tables.

For the figures:
- Each check-in adds all its bundles to its own chamber and to the total, and none to another chamber. Each delivery adds all of its bundles to what was brought in. What's left is the stack and the deliveries, less what was logged and what's taken as burned, or none if that's negative. An entry that's struck out counts in no sum.
- While the kiln burns, an uncounted chamber is taken to have burned exactly its share, including what's logged for it. Nothing is taken as burned for any other chamber, or once the firing is over. The figures of bundles burned have only what was logged.
- The paces, and each unfinished chamber's start, end and bundles, are exactly what NOTES.md describes, for a kiln of any size.
- Whatever those sums are, no cold chamber's start is in the past. A cold chamber is allowed at least half its planned wood, and at least the share of its plan that the finished chambers used of theirs.
- The expected turns are exactly what NOTES.md describes, from the one that's under way to the end of the firing. Whatever those rules are, every unfinished chamber is in a turn, each of its turns is for a crew in its rota (or for none, if that's empty), no resting crew's start is in the past, and no relief is expected in the burning chamber while both its cones are bent.
- With one crew to each chamber, a turn starts with its first chamber, ends with its last, and runs on until the crew changes, whatever the shift.
- The turns worked are those that were saved. They run from the lighting to the end of the firing, or now, with no gap or overlap, even if the clock was put back.
- Who is on makes no difference to the paces, the chambers' times or the wood.
- A shortage is reported exactly when the forecast needs more than the log says is left, and for the difference. It's placed in the first chamber that can't be fed in full, at the time that the pile would give out.

For what people are sent:
- A stoker's board is for the latest firing, and is worked out from all of that firing's entries and no others. Its wood, paces and turns are the figures above, and so are each chamber's bundles burned, bundles taken as burned and expected times. It says rightly which chamber is burning, whether it's ready, and which turns are yours. A firing's record has the same figures for its own firing, and each turn worked, with its crew, start and end. In both, a finished chamber ends at its saved time, which is the one that the pace and the next chamber's start go by, and has when it was entered just if that's a later minute. A newcomer is refused both.
- The mail goes by the same figures. Nobody is due any unless they've been let in, aren't disabled and want mail, and nobody is due a call unless they're in a crew.
- Someone is due a call exactly when their crew's current or next turn is within their notice, they didn't press for it themselves, and the saved note of their last mail doesn't cover it. A note covers one turn of their own crew's. That's the one with its place in its chamber, or with its number if it has drifted, or the one that has its chamber if no other crew does. It stops covering a turn that begins over 30 minutes off the time that it gave. A call's subject has the turn's start, and its text says whether the wood will last, or how short it is.
- Someone is due "can rest" exactly when the call in that note no longer stands and no fresh one is due, so never while their crew is stoking. It gives the crew's next start, or says that it has none.
- Someone is due "hasn't taken over" exactly when the relief is 15 minutes overdue, the cones aren't both bent, they're in it or are a master, they can be mailed, and no saved note says that they've been told. That's tested again as it's sent.
- One function reads phone numbers, and it gives one only to its owner or a master.

## Where the proofs stop
- They cover one call at a time, as far as the value that it returns. They say nothing of a call that panics, and they take Stet's store and sign-in on trust.
- "Latest", of an entry or a firing, means last in the order of ids. That a new id sorts last is only tested, across restarts and a clock that's put back.
- `State.rules` is about changes. It says nothing of rows that another release saved, or of how they're upgraded.
- They show that the forecast follows its rules, and not that a real kiln will.

Some things are checked at run time. The rules above run again before each change is saved, and a count, a note or a plan has to fit its type's limits when it arrives. That covers a rota's six different crews and the shift's hours. That the crew that's on is in the burning chamber's rota is part of a firing's type, so it's checked whenever one is made or read.

## What's only tested
- Everything on the page. That includes its words and figures, that a check-in is sent with the chamber that its screen showed, that a count or a note that doesn't fit stops it, and that a refused time stays in its field, with the reason.
- That a half-made check-in or plan outlasts a link, Back, a reload or a closed tab, and that the check-in keeps its chamber (src/check_in_model.tests).
- The rest of what the page is sent: each side's latest cone and who saw it, the log's lines, each chamber's plan, rota and time taken, a finished chamber's start, the handover's buttons, whether a relief is shown as overdue, each crew's total time, the list of records and the roster.
- That a call says whom it relieves, and that a turn's number and place really follow it as the fire runs early or late (src/wake_up_mail.tests). Whole firings in shifts are checked against a plain model (src/shifts_model.tests).
- That a finish keeps its time across a restart (src/finish_time.tests).
- That an older plan's crews become rotas, and an older firing's chambers become turns.
- Turning a plan's day and time into a moment in Japan, and wording times and counts.
- Which plans and changes to crews are accepted, and everything about accounts.
- That a run of calls adds up as a plain list does (src/model.tests), and that a lost reply, a restart or several people acting at once neither drops nor doubles an entry.
- That visitors and newcomers learn nothing of the kiln by any route, and that no reply or refusal tells a stoker another's email address or phone number.
- That a mail that's due is queued, sent and then noted, once, to the right address, across restarts and even if the relay is down for a while. So "told once" is tested, against a plain model of a stoker's inbox (src/inbox.tests), and not proved. The same goes for the mail about an overdue relief. It can arrive twice if the server stops just as the relay takes it. Whether it wakes anyone is up to their phone.

## Finding your way
- src/plan, firing and kiln_log.stet are what's saved. src/state and rules.stet say how it may change, and src/access.stet says who may do what.
- src/uncounted, pace, forecast, turns, woodpile, wake_up and overdue.stet work out what's ahead, as pure functions. src/finish_time.stet decides on a time that's given for a finish.
- src/routes.stet lists the files whose queries and mutations the page calls. The page starts in site/src/app.stet.
- Most scenes start from src/village.tests. After changing a saved type, run `stet accept`.

The page uses Stet's look, data tables, dialogs, menus, toasts, tooltips, icons and kept drafts, and extra/sortable for a rota. It leaves out two parts that might have fitted:
- widgets/relative_time, since it goes by the phone's clock and zone, and the board goes by the kiln's.
- widgets/combobox, since a village has few enough crews for a menu, and MultiSelect's chips can't be put in order.

## Putting it online
Stet's pages are experimental, and `stet doc KNOWN.pages` lists their known bugs.

For a hosting service, run `stet release --verify --target x86_64-linux-gnu` and then `stet deploy docker`, which adds a Dockerfile and out/backup. Ship everything in out/, and give it these settings. `stet doc DEPLOY BACKUPS` has the rest.
- HOST=0.0.0.0 serves other machines, and PORT is 8080 by default. HOSTS lists the names that people call it by, separated by commas, such as notes.example.com or a router's nas.lan or nas.fritz.box. The server refuses any other, apart from an address or a local name such as localhost.
- STET_BEHIND_PROXY=https says that a proxy in front of it handles TLS. With no proxy, as on a local network, set it to `none`. Passwords and cookies then travel unencrypted.
- DATA is the folder that it saves in, which has to be on a disk that lasts. After the first start, set DATA_THERE=1, so that it won't start empty if that disk is missing. Back it up with `out/backup --from FOLDER --to NEW_FOLDER`, and never with cp.
- ADMIN_EMAIL and ADMIN_PASSWORD add a kiln master. Use an address that's yours, since its mail can reset the password. If no master can sign in, a new address adds another.
- SMTP is the mail relay's HOST:PORT, and SMTP_LOGIN is user:password@HOST if it needs a login. MAIL_FROM is the sender's address, and SITE_URL is where a mail's links lead.
