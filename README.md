# Fire Climbing the Hill

The firing board of a village's climbing kiln. Stokers check in with the wood that they've burned and the state of the test cones, and the kiln master declares each chamber finished. From the master's plan and the pace so far, the board tells each crew when it's needed and whether the wood will last, and emails resting stokers before their turn. Every firing is kept as a record. NOTES.md has the rules.

    ADMIN_EMAIL=you@example.com ADMIN_PASSWORD=choose-a-long-one stet run --watch
    stet test
    stet prove

Open http://127.0.0.1:8081, and sign in as the kiln master. Invite people or let them in, put them in crews, and plan a firing. `stet run` prints the mail that it would send, and needs Node 22.15 or later. The server also starts with no settings, but then has no master. A master can demote or disable any other.

## What's proved
For every change that the server can make (`State.rules`, in src/state.stet):
- Chambers finish one at a time and in order, stay finished, and finish only by a master's change.
- A chamber finishes only if, for each side, the latest report that hasn't been struck out says that the cone is bent.
- A lit firing is never deleted, keeps its chambers, and keeps the plans of those that are finished. A new one is added only when the others are over.
- Only a stoker or a master writes in the log, in their own name, and for a chamber that the fire has reached. An entry is never changed or removed, except to be struck out by its author or a master.
- Only a master arranges the crews, and only you change your phone number or your notice.

For the functions that decide:
- The check before a finish passes exactly when the chamber is the burning one and both its sides are ready.
- A stoker's check-in with wood is accepted for any chamber that the fire has reached, and is saved as it was sent. It adds all its bundles to that chamber's total, and none to another's.
- The forecast has every unfinished chamber, one straight after another. It puts no start in the past for a chamber that the fire hasn't reached, and expects wood for each one whose cones haven't bent.
- A shortage is reported exactly when that forecast needs more than the log says is left, and for the difference.
- One function reads phone numbers, and it gives one only to its owner or a master.

## What's only tested
- The forecast's hours and bundles, the grouping of chambers into crews' turns, and when and where the wood runs out. They're compared with answers that were worked out by hand.
- Fetching the right firing's entries, and the sums for wood that's brought in or struck out.
- Everything on the page, including that a check-in is sent with the chamber that its screen showed.
- That a lost reply, a restart or several people acting at once neither drops nor doubles an entry.
- That visitors and newcomers see nothing of the kiln, and that stokers can't learn each other's email addresses.
- Who is emailed, and when. Whether a mail wakes anyone is up to their phone.

## Finding your way
- src/plan, firing and kiln_log.stet are what's saved. src/state and rules.stet say how it may change, and src/access.stet says who may do what.
- src/pace, forecast, turns, woodpile and wake_up.stet work out what's ahead, as pure functions.
- src/routes.stet lists the files whose queries and mutations the page calls. The page starts in site/src/app.stet.
- Most scenes start from src/village.tests. After changing a saved type, run `stet accept`.

The page uses Stet's look, data tables, dialogs, menus, toasts, tooltips and icons. It leaves out three parts that might have fitted:
- extra/sortable, since a kiln's chambers can't be reordered and a crew's stokers have no order.
- widgets/relative_time, since it goes by the phone's clock and zone, and the board goes by the kiln's.
- widgets/combobox, since a village has few enough crews for a plain select.

## Putting it online
Stet's pages are experimental, and `stet doc KNOWN.pages` lists their known bugs.

For a hosting service, run `stet release --verify --target x86_64-linux-gnu` and then `stet deploy docker`, which adds a Dockerfile and out/backup. Ship everything in out/, and give it these settings. `stet doc DEPLOY BACKUPS` has the rest.
- HOST=0.0.0.0 serves other machines, and PORT is 8080 by default. HOSTS lists the names that people call it by, separated by commas, such as notes.example.com or a router's nas.lan or nas.fritz.box. The server refuses any other, apart from an address or a local name such as localhost.
- STET_BEHIND_PROXY=https says that a proxy in front of it handles TLS. With no proxy, as on a local network, set it to `none`. Passwords and cookies then travel unencrypted.
- DATA is the folder that it saves in, which has to be on a disk that lasts. After the first start, set DATA_THERE=1, so that it won't start empty if that disk is missing. Back it up with `out/backup --from FOLDER --to NEW_FOLDER`, and never with cp.
- ADMIN_EMAIL and ADMIN_PASSWORD add a kiln master. Use an address that's yours, since its mail can reset the password. If no master can sign in, a new address adds another.
- SMTP is the mail relay's HOST:PORT, and SMTP_LOGIN is user:password@HOST if it needs a login. MAIL_FROM is the sender's address, and SITE_URL is where a mail's links lead.
