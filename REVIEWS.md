# Reviews
Bugs 1 to 3 have since been fixed, and the owner has answered the questions. NOTES.md has today's rules.

## 2027-01-09, of 4f4e489
Two bugs. The examples use the plan in TICKET.md's cases, lit at 19:00, and the names in src/village.tests.

### 1. Wood and cones that are entered during an outage are wiped, and the page says "saved"
**Input.** Bo counts 5 bundles and presses "Check in for Firebox". The server saves that, but his phone loses its signal before the reply (`set_network(:lost_reply(1))`, the press, and then `:offline`). A minute later he goes on stoking. He taps "One more" four times, then "Left: Bent" and "Right: Bent", and the form shows 9 and both cones bent. He presses "Check in" again. Then the signal comes back.

**Right answer.** The 4 more bundles and the cones are logged or stay in the form, or else he's told that they weren't taken. NOTES.md says that a check-in that has been begun stays on the device until it's sent or discarded, and is saved as it was typed or not at all.

**What it did.** The form went back to 0 and "Didn't look", and the only notice was "The change that this page was checking on was saved after all." The log has 5 bundles and no cones, so the pile is 4 too high, the next crew isn't called, and the master can't finish Firebox. It's the same without the second press, and a reload brings nothing back. Seen in Chromium, by mouse and by touch.

A count that's typed at that point is refused with a notice, which is fine. A note is kept, but loses its chamber: if Firebox is finished during the outage, it comes back under "Check in for Middle".

### 2. A stoker is left with a wrong time if their turn begins and ends before its mail goes
**Input.** Bo and Di are mailed at 22:00, "Cedar is needed today at 23:00". At 22:10 the master presses "Hand the fire to Cedar" by mistake, and 6 seconds later hands it back to Pine. Cedar's next turn is now at 02:10.

**Right answer.** They get one more mail. NOTES.md says that a stoker whose turn begins well off the time that they were given, or whose call no longer stands, is told once. This turn began 50 minutes early, and nobody is wanted at 23:00.

**What it did.** By 23:20 neither had had another mail, so both walk up the hill three hours early. It depends on the second of the presses, and a gap of 15 seconds in the same scene did bring a mail. The same silence was seen in two other cases:
- Firebox's rota is Pine, Oak, Cedar, and Cy is mailed for 23:00. At 22:10 the master hands the fire to Oak, and 5 seconds later to Cedar. Oak is now needed at 05:00, and Cy hears nothing.
- With Cedar alone in Middle, Bo is mailed for 05:00, and the relay goes down. Firebox is finished at 04:01, and the firing is ended at 04:03. The relay is back a minute later, and Bo hears nothing.

### For the owner to decide
Each of these follows NOTES.md, and could hurt someone.
- **Can an all-clear rest on half a count?** Stack 150 for the plan of 200, and log 50 of Firebox's 100. When it's finished at 05:00, "50 bundles short" becomes 50 to spare.
- **Or on a chamber that ran long with nothing logged?** Stack 220, and let Firebox burn for 20 hours with no count. The wood "should last", with 20 to spare, both before and after it's finished. At the planned rate Firebox alone has burned 200.
- **Should a crew be told when a mistaken handover is undone?** If the master in bug 2 takes a minute, Bo gets "Cedar is needed now" and no "can rest", though he isn't needed until 02:11.
- **Should someone who is taken out of their crew be told?** Bo is mailed for 05:00 and taken out at 04:01. He gets no mail, so he still comes.
- **Should a late check-in bar the true finish time?** If the word is at 05:00 and the cones are only checked in at 05:40, 05:00 is refused. That's the delay that "Finished at" was meant to remove (NOTES.md, first open question).
- **May the record credit the wrong crew?** The cones are bent at 22:40, Cedar takes over at 01:00, and the master then gives 22:40. Pine is on record until 01:00, which is 2 h 20 min of Middle, whose rota it isn't in (second open question).
- **Should a relief be reported for time in which it couldn't take over?** Cedar is on from 23:00, and the cones are bent at 03:50. At 04:40 Cy's press for Oak is refused, as Firebox isn't finished. The master gives 04:00, and Cy and the master at once get "Oak hasn't taken over".

### What else was tried, with nothing found
- **The built server, with a mail relay:** strangers and stokers on the masters' calls, 600 check-ins at once of which half were repeats, a kill and restart, and two masters finishing one chamber or demoting each other at once. Also Japanese text and a line break in a crew's name, a mailbox that's full, and chambers and times that don't exist. The largest plan has 1,980 turns, and its board took 17 ms.
- **The page, in scenes:** slow, lost and repeated presses, a board that's offline for hours, and odd numbers in the plan and in a delivery. Also a plan or a question that's left open while another master changes or finishes its chamber, a check-in that's begun as the firing ends, and random presses.

Data from older releases wasn't tried.

## 2027-01-09, of 2353520
One more bug, which is milder than the two above. No code has changed since that review, so they still stand. The plan and the names are the same.

### 3. The plan can't be saved once a chamber is finished with an unsaved change to its rota
**Input.** While Firebox burns, the master opens Plan, adds Oak to Firebox's rota, and changes Top's bundles to 45. Without saving, they go to the board and finish Firebox. Later they open Plan, give Middle 8 hours, and press "Save the plan".

**Right answer.** Firebox shows the rota that it was fired with, and the changes to Middle and Top can be saved. NOTES.md says that the master can change any unfinished chamber until the firing is over. The plan does save if the form is open as Firebox finishes. It also saves if the change that was left was to Firebox's hours, and the old changes are then listed.

**What it did.** Firebox's row is locked, and shows "Pine, Cedar, Oak", which was never its rota. Every save is refused with "The plan for a finished chamber can't change", and there's no way to take Oak out. It's the same after a reload or in a new tab. The only way on is "Discard", which throws away the changes to Middle and Top too. Taking a crew out of the rota, or reordering it, does the same. Seen in scenes, and in Chromium against the built server.

### For the owner to decide
Each of these was seen, and could hurt someone.
- **Should a hungry chamber count before it passes its plan?** Stack 280, and log 80 of Firebox's 100 in the first 2 of its 10 hours. The board says "The wood should last. At this pace there will be 20 bundles to spare." At that pace the pile is gone by 02:00, in Firebox.
- **Can the next crew still be told to rest minutes before it's needed?** It can if the chamber is late and its cones haven't bent. Pine is on from 03:00, and Cy has been called for Oak. At 06:46 he gets "Oak can rest", until 11:00, as Cedar's relief at 07:00 is now expected. The cones bend at 06:50, and he's called for 06:50.
- **Should a relief hear that it's wanted sooner?** Bo has 2 hours' notice, and is mailed at 21:00 for 23:00. The master then cuts the shift to 2.5 hours, so he's due at 21:30. His next mail is "Cedar hasn't taken over", at 21:45.
- **Should anyone be warned of a crew with nobody in it?** Cy, who is all of Oak, is disabled. Firebox is finished at 05:00, and the board says "Oak is on". Nobody is called for Middle, and by 06:00 the master has had no mail.
- **Should a disabled master's invitations still work?** A deputy invites a second address as a master, and is then disabled. The link still works, and that account disabled the first master. The invitation is listed under People until then.
- **May two people have one name?** Bo renames himself "ann", and reports both cones bent. The board and the log give Ann's name, with nothing to tell them apart.
- **Should the page say when it isn't ready?** With an empty cache, at 100 kbit/s, the check-in form shows some seconds before it works. "One more", the cones and "Check in" then do nothing, and there's no notice. A typed count stays in its field, unsent.

### What else was tried, with nothing found
- **Older releases:** data from the builds of 4ac2d25, c485c08 and cff7b75, each with a finished, an ended and a burning firing. The figures and turns were right, nobody was called twice, and the old calls were taken back when the firing was ended. A check-in that was half made across a deploy counted once.
- **The mail:** 600 random firings of three crews, with short shifts, each length of notice, given finishes, changed rotas and people moved between crews. With changes over a minute apart, no call was missed or left standing. Also a relay that's down for up to 4 hours, a full or failing disk, and a power cut.
- **Check-ins:** two tabs, on plain http too, two people on one device, a Japanese keyboard's composing, and the same count again after a lost reply or a reload.
- **Accounts:** inviting twice, withdrawing, joining while invited, odd addresses, being shut out with the board open, and a restart after the first master is demoted.
- **The other screens:** two masters changing one rota, adding and removing chambers, a phone in another zone or language, 20 chambers on a phone, and searching, sorting and striking out in a record's log.

Backups, and any browser but Chromium, weren't tried.
