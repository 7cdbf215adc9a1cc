# Fire Climbing the Hill

The firing board of a village's climbing kiln. Stokers check in with the wood that they've burned and the state of the test cones, and the kiln master declares each chamber finished, giving the time if that was earlier. From the master's plan and the pace so far, the board tells each crew when it's needed and whether the wood will last, and emails resting stokers before their turn, and again if that call changes. Crews relieve each other in shifts, by each chamber's rota, and a relief that's overdue is reported. Every firing is kept as a record, with the turns that were worked. NOTES.md has the rules.

    ADMIN_EMAIL=you@example.com ADMIN_PASSWORD=choose-a-long-one stet run --watch
    stet test
    stet prove

Open http://127.0.0.1:8081, and sign in as the kiln master. Invite people or let them in, put them in crews, and plan a firing. `stet run` prints the mail that it would send, and needs Node 22.15 or later. The server also starts with no settings, but then has no master. A master can demote or disable any other. Every open invitation as a master then becomes one as a stoker. **Accounts that have already joined aren't touched,** so look through People for any master that they brought in.

## Wood that nobody logged
The board can't know what was burned. If a chamber is finished, or both its cones are bent, and less than half its share of the plan is logged, the board takes it to have burned that share. It says so beside the word on the wood, until the real count comes in or a master declares the count right. NOTES.md has the exact rule.

**That only catches a count that's far too low, so an all-clear can still be wrong.** With 50 bundles logged for a share of 100, the log is believed, even if all 100 were burned. A share is never more than the plan, even for a chamber that ran long or hungry. And until a chamber's cones are bent, its unlogged wood is still counted in the pile. When it's close, go and count the pile.

## What's proved
All of this is about the server. The page is only tested.

Whatever the server changes (`State.rules`, in src/state.stet):
- Only a master finishes a chamber. Chambers finish one at a time, in order, and stay finished.
- A chamber finishes only if each side's latest report says that its cone is bent. Reports that are struck out don't count.
- A finish is for now, or for a given time up to 3 hours ago, when both cones stood reported as bent. A given time is never before the start of the chamber, or of a turn that it ends.
- Only a master declares a count right, for a finished chamber and before the firing is over. That can't be undone.
- A lit firing is never deleted, keeps its chambers, and keeps the plans of those that are finished. A new one is added only when the others are over.
- Only a stoker or a master writes in the log, in their own name, and for a chamber that the fire has reached. An entry is never changed or removed, except to be struck out by its author or a master.
- Only a master arranges the crews. A plan only names crews that exist, and a crew that's in a plan or has worked a turn can't be removed.
- A turn starts at the time of the lighting, finish, handover or change of plan that brings it. That start is never changed or removed.
- The crew changes only by a handover, or when it isn't in the burning chamber's rota. In that case the rota's first crew comes on.
- A handover goes to another crew of that rota, records who pressed, and changes nothing else. A stoker can't change a firing, except to take over as its relief.
- Only you change your phone number, or how long before a turn you're emailed.

What's accepted and saved. None of these calls changes anything else in the app's tables:
- A stoker's check-in is accepted exactly when it isn't empty and the fire has reached its chamber. A delivery is accepted exactly while the kiln burns. Each is saved once, as it was sent.
- An entry's author or a master can always strike it out.
- A master can light any planned firing, and end any burning one.
- A master can finish a chamber exactly when it's burning, both its cones are bent, and any time that they give is one that NOTES.md allows. It's saved with their name and that time, or now if they gave none. A given time is saved with when it was entered.
- A master can declare a finished chamber's count right exactly when the kiln burns and the count is still the one that they saw.
- A handover to another crew of the rota is accepted exactly when it comes from a master or the relief, and the turn that they saw is still under way.
- A new plan that's accepted is saved as it was sent. A changed plan is saved as the server's reply shows it, but that this has the master's changes is only tested.

The wood:
- A check-in adds all its bundles to its own chamber and to the total, and none to another chamber. A delivery adds all its bundles to the pile. An entry that's struck out counts for nothing.
- While the kiln burns, an uncounted chamber is taken to have burned its share in all, including what's logged for it. Nothing else is taken as burned, and the figures of bundles burned have only what was logged.
- What's left is the stack and the deliveries, less what was logged and what's taken as burned. It's never below zero.
- A shortage is reported exactly when the forecast needs more than is left. It says by how much, and in which chamber and when the pile would run out.
- After its first hour, and until both its cones are bent, the burning chamber is expected to burn at least as many bundles a minute as its log shows so far.
- A chamber that the fire hasn't reached is expected to need at least half its planned wood. If the finished chambers used 20% more than planned, it's allowed at least 20% more too, and so on.

The times:
- The paces, each unfinished chamber's start, end and bundles, and the expected turns are exactly what NOTES.md describes.
- No chamber that the fire hasn't reached, and no resting crew, is given a start in the past.
- Every unfinished chamber is covered by turns, and only by crews in its rota, or by no crew if that's empty. No relief is expected in the burning chamber while both its cones are bent.
- With one crew to each chamber, the shift makes no difference. A turn starts with its first chamber and ends with its last.
- The turns worked run from the lighting to the end of the firing, or to now, with no gap or overlap, even if the clock was put back.
- Who is on makes no difference to the paces, the chambers' times or the wood.

What the server sends to the page:
- The board is for the latest firing, and has the figures above, from all of that firing's entries and no others. It says rightly which chamber is burning, whether it's ready, and which turns are yours.
- A firing's record has the same figures for its own firing, and each turn worked, with its crew, start and end.
- In both, a finished chamber ends at the time that the forecast uses. They also say when that was entered, if it was in a later minute.
- A newcomer is refused both.
- Only one function can read a phone number, and it gives it only to its owner or a master.

Which mail is due. The server remembers each person's last mail, and these rules go by that memory. Keeping it right from one mail to the next, and sending the mail, are only tested:
- Nobody is due mail unless they've been let in, aren't disabled and want it. Only someone in a crew is due a call or "can rest".
- A call is due exactly when their crew's turn is under way or within the notice that they chose, they didn't press for it themselves, and their last call doesn't cover it. A call covers one turn of their own crew's, and stops covering it if it begins over 30 minutes off the time given. The call has the board's start for that turn, and its word on the wood.
- "Can rest" is due exactly when their last call no longer stands and no fresh one is due, so never while their crew is stoking. That includes a turn that was cut short, as NOTES.md describes, unless they pressed for it. It gives the crew's next start, or says that it has none.
- "Hasn't taken over" is due, to the relief and the masters who haven't had it, exactly when the relief is 15 minutes overdue and the cones aren't both bent.
- If a turn ends before the time that someone's last mail gave for it, they're due another, and that time isn't forgotten before it comes. This leaves out whoever pressed for the turn, and anyone who is no longer in a crew.

## Where the proofs stop
- They cover one call at a time, as far as the value that it returns. They say nothing of a call that panics, and they take Stet's store and sign-in on trust.
- "Latest", of an entry or a firing, means last in the order of ids. That a new id sorts last is only tested, across restarts and a clock that's put back.
- `State.rules` is about changes. It says nothing of rows that another release saved, or of how they're upgraded.
- They show that the forecast follows its rules, and not that a real kiln will.

Some things are checked at run time. The rules above run again before each change is saved, and a count, a note or a plan has to fit its type's limits when it arrives. That covers a rota's six different crews and the shift's hours. That the crew that's on is in the burning chamber's rota is part of a firing's type, so it's checked whenever one is made or read.

## What's only tested
- Everything on the page. That includes its words and figures, that a check-in is sent with the chamber that its screen showed, that a count or a note that doesn't fit stops it, and that a refused time stays in its field, with the reason.
- That a half-made check-in or plan outlasts a link, Back, a reload or a closed tab, and that the check-in keeps its chamber (src/check_in_model.tests).
- That a finished chamber shows the plan that it was fired with, and that unsaved changes to the others outlast its finish (src/planning.tests).
- That whatever the check-in form takes during an outage is logged once, and that it refuses the rest (src/outage_model.tests).
- The rest of what the page is sent: each side's latest cone and who saw it, the log's lines, each chamber's plan, rota and time taken, a finished chamber's start, the handover's buttons, whether a relief is shown as overdue, each crew's total time, the list of records and the roster.
- That a call says whom it relieves, and that a turn's number and place really follow it as the fire runs early or late (src/wake_up_mail.tests). Whole firings in shifts are checked against a plain model (src/shifts_model.tests).
- That a finish keeps its time across a restart (src/finish_time.tests).
- That an older plan's crews become rotas, and an older firing's chambers become turns.
- Turning a plan's day and time into a moment in Japan, and wording times and counts.
- Which plans and changes to crews are accepted, and everything about accounts, including what becomes of invitations when a master is removed (src/people_model.tests).
- That a run of calls adds up as a plain list does (src/model.tests), and that a lost reply, a restart or several people acting at once neither drops nor doubles an entry.
- That visitors and newcomers learn nothing of the kiln by any route, and that no reply or refusal tells a stoker another's email address or phone number.
- That a mail that's due is queued, sent and then noted, once, to the right address, across restarts and even if the relay is down for a while. So "told once" is tested, against a plain model of a stoker's inbox (src/inbox.tests), and not proved. So is noting when a "needed now" went. The same goes for the mail about an overdue relief. It can arrive twice if the server stops just as the relay takes it. Whether it wakes anyone is up to their phone.

## Finding your way
- src/plan, firing and kiln_log.stet are what's saved. src/state and rules.stet say how it may change, and src/access.stet says who may do what.
- src/uncounted, pace, forecast, turns, woodpile, wake_up and overdue.stet work out what's ahead, as pure functions. src/finish_time.stet decides on a time that's given for a finish.
- src/routes.stet lists the files whose queries and mutations the page calls. The page starts in site/src/app.stet.
- Most scenes start from src/test_helpers/village.tests. After changing a saved type, run `stet accept`.

The page uses Stet's look, data tables, dialogs, menus, toasts, tooltips, icons and kept drafts, and extra/sortable for a rota. It leaves out two parts that might have fitted:
- widgets/relative_time, since it goes by the phone's clock and zone, and the board goes by the kiln's.
- widgets/combobox, since a village has few enough crews for a menu, and MultiSelect's chips can't be put in order.

## Putting it online
Stet's pages are experimental, and `stet doc KNOWN.pages` lists their known bugs.

For a hosting service, run `stet release --verify --target x86_64-linux-gnu` and then `stet deploy docker`, which adds a Dockerfile and out/backup. Ship everything in out/, and give it these settings. `stet doc DEPLOY BACKUPS` has the rest.
- HOST=0.0.0.0 serves other machines, and PORT is 8080 by default. HOSTS lists the names that people call it by, separated by commas, such as notes.example.com or a router's nas.lan or nas.fritz.box. The server refuses any other, apart from an address or a local name such as localhost.
- STET_BEHIND_PROXY=https says that a proxy in front of it handles TLS. With no proxy, as on a local network, set it to `none`. Passwords and cookies then travel unencrypted.
- DATA is the folder that it saves in, which has to be on a disk that lasts. After the first start, set DATA_THERE=1, so that it won't start empty if that disk is missing. Back it up with `out/backup --from FOLDER --to NEW_FOLDER`, and never with cp.
- ADMIN_EMAIL and ADMIN_PASSWORD add a kiln master. Use an address that's yours, since its mail can reset the password. If no master can sign in, a new address adds another.
- SMTP is the mail relay's HOST:PORT, and SMTP_LOGIN is user:password@HOST if it needs a login. MAIL_FROM is the sender's address, and SITE_URL is where a mail's links lead.
