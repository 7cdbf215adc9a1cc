# Notes

## Rules that always hold
Who may do what:
- A **newcomer** has made an account, and sees nothing of the kiln until a master lets them in.
- A **stoker** sees the board, the crews and every firing's record. They check in and log wood that's brought in, whether or not their crew is on.
- A **kiln master** does all that too. Only a master plans, lights or ends a firing, finishes a chamber, declares its count right, arranges the crews or lets people in.
- Only someone in the relief takes the fire over, and only a master hands it to another crew of the burning chamber's rota. A press counts only while the turn that its screen showed is under way.
- Only you and the masters see your email address and your phone number.

Chambers:
- Chambers finish one at a time, from the bottom of the hill to the top, and only on a master's word.
- A chamber finishes only while the cones on both its sides are reported bent. If a time is given, that goes both for that time and for when it's entered.
- A finish with no time given is at the moment of the press, and is never refused for its time.
- The time that the record shows for a finish is the one that the forecast uses, also after a restart.
- A finished chamber stays finished, and its plan can't be rewritten.
- Once the kiln is lit, no chamber is added, removed or moved, and the firing can't be deleted.
- There's only one firing planned or burning at a time.

Turns:
- From the lighting until the firing is over, the turns worked follow one another with no gap or overlap, counting any stretch with no crew. A turn that has ended is never rewritten.
- The crew that's on is in the burning chamber's rota, and none is on only if that's empty. The clock alone never changes the crew.
- A handover never finishes a chamber, or changes its cones, its expected times or the wood.
- A crew that's in any firing's rota, or has worked a turn, can be renamed but not removed.

Wood and the log:
- Wood stays with the chamber that the stoker's screen showed, even if the fire has moved on.
- Whatever a stoker enters counts once, or they're told that it wasn't taken. Nobody's entry replaces another's. The one exception is a check-in that stays unconfirmed for over 23 hours.
- A check-in is saved as it was typed, or not at all. A count or a note that doesn't fit stops it, and stays in its field.
- Nobody logs anything in someone else's name, or for a chamber that the fire hasn't reached.
- An entry is never changed or erased. Its author or a master can strike it out, and it then stays in the log, but neither its wood nor its cones count.

The forecast:
- A resting crew is never given a start that has already passed.
- The board never says that the wood will last if the chambers are expected to need more than is left, once every uncounted chamber's share is taken as burned.
- After its first hour, a chamber that's still being stoked is never expected to burn wood more slowly than its log shows.
- Wood that's taken as burned is never in the log or in a figure of bundles burned, and never counts twice when the real count comes in.

The mail:
- A stoker whose turn begins well off the time that they were given, or whose call no longer stands, is told once, also across a restart. Nobody is left waiting for a time whose turn has already ended.

## Other rules
People:
- There may be several masters. Any of them can give the word, make others masters, and demote or disable the rest.
- When someone who has joined as a master is demoted or disabled, every open invitation as a master becomes one as a stoker, whoever sent it, and the page says which. Their links, crews and calls stay, and a remaining master can make them masters again. Disabling a master who is already disabled changes no invitation, but demoting one does.
- A person is in at most one crew. Someone who has been invited can be put in one, and gets its mail, before they accept.

The plan:
- A firing can't be planned for a day that has passed, or with a crew that has been removed.
- Each chamber has a **rota** of crews, in order, and a plan has one **shift**, suggested as 4 hours. The next plan starts from the last one's.
- The master can change the stack, the shift, and the hours, wood and rota of any unfinished chamber, until the firing is over.
- Changes to a plan stay on the master's device until they're saved or discarded. If the kiln is lit while the form is open, they're listed, to be entered again.
- A finished chamber shows the plan that it was fired with. Unsaved changes to it are dropped, and those to other chambers stay in the form. If another master had changed that chamber too, they may be listed instead.
- A plan from an older release has rotas of one and a shift of 4, and its firing's turns come from its chambers' crews.

Checking in:
- There's no limit to the number of entries. A count that's left blank is 0, and a check-in with no wood, cone or note is refused.
- Each side's cone is as the latest check-in that looked at it says. So "standing" after "bent" takes that side's readiness back.
- A check-in that has been begun stays on the stoker's device, with its chamber, until it's sent or discarded.
- From the press until it's known whether a check-in was saved, its form takes nothing more, and says so. If the page gives up finding out, another press settles it.
- The stoker can choose any chamber that the fire has reached, even after the firing is over. Once the next is planned, that's done in the old firing's record.
- Wood can only be brought in while the kiln burns.
- Wood that was burned is always accepted, even if it's more than was stacked. None is then taken to be left, and a delivery first makes up the difference.

Finishing a chamber:
- A master can end the firing early, which leaves the burning chamber unfinished.
- The question before finishing gives the chamber's logged and planned bundles. A low count never stops the master's word.
- That question has an optional **Finished at**, which means the latest such time on the kiln's clock that isn't in the future. The chamber ends then, and the next starts or the firing ends. A crew that this brings on is on from then, and so is its shift, so its relief can be overdue at once. The chamber's hours are counted in the clock's minutes, so 19:00:40 to a given 05:00 is 10 hours. The record also says when the time was entered, if that's a later minute.
- A time is refused if it's over 3 hours ago, if it's before the chamber started, if both cones weren't reported bent then, or if it would end the turn that's under way before that began. All of this goes by the clock's minutes. The reason is given, nothing is saved, and the time stays in its field.
- A time before a handover is accepted if the crew that took over stays on in the next chamber. The record then has the crew before it working that chamber's first minutes, even if it isn't in that rota.

Turns:
- Whenever the crew that's on isn't in the burning chamber's rota, because a chamber has started or the plan has changed, the rota's first crew comes on at once. Otherwise it stays on, and its shift runs on.
- With an empty rota, the board says that no crew is on, and never "The last turn has begun" or "stoking now".
- The **relief** is the next crew in that rota, going round, and a rota of one has none. It's due one shift after the crew that's on came on, but not before the chamber starts. It can take over early or late, with one press, even if it isn't expected. A master who hands the fire over is asked first.
- A relief is **expected** if it's due before its chamber's expected end, by the clock's minutes, so one that's due at 07:00:10 isn't before 07:00:40. None is expected in a chamber while both its cones are bent. It starts when it's due, or now if that has passed, and later turns follow by the same rules. The pace stretches chambers, and never shifts.
- A relief is **overdue** as soon as its time has passed, unless both cones are bent. Someone with no crew, as a master often is, then has the bell on their headline.
- "Who's on when" lists every expected turn. Over eight are folded to the first six and each crew's next.
- A firing's record lists each turn that was worked or is under way, and each crew's total time, in the clock's minutes.

The forecast:
- The forecast stretches the plan by the **pace** so far, which is what the finished chambers used over what was planned for them, for time and wood separately. The burning chamber counts too once it raises that. A pace is never under 50%, and that of time is never over 200%.
- A burning chamber is given at least 15 more minutes, and wood for the time that it has left, until both its cones are bent. From then on the next crew is needed at any moment.
- From when it has burned for 60 whole minutes until both its cones are bent, it needs at least its logged bundles, times the whole minutes that it has left, over the whole minutes that it has burned, rounded up. That need doesn't enter a pace.
- A chamber's **share** is its planned bundles, times the whole minutes that it has burned, over its planned minutes. It's rounded up, and is never more than its planned bundles.
- A chamber is **uncounted** while it's finished or both its cones are bent, and less than half its share is logged. Until the firing is over, it's then taken to have burned its share, for the pace of wood, what's left and any shortage. Late and struck-out check-ins change that at once.
- The board names each uncounted chamber with the word on the wood, and says how many bundles are logged and how many more are taken as burned.
- While the kiln burns, a master can declare a finished chamber's count right. From then on its log is believed, whatever is added or struck out. That's refused if the count has changed since their screen showed it, and can't be undone.

The mail:
- Each person in a crew gets one **call** before each of its turns, an hour ahead unless they choose otherwise, or at once if the turn comes sooner than that. A relief's call says whom it relieves, and in which chamber. While a crew is on, it isn't called for its next turn.
- If a turn begins more than 30 minutes before or after the time that someone's last mail for it gave, they get one more, "Cedar is needed now". Someone who was already told "now" gets no second. The minutes are the clock's, so for 05:00, a start from 04:30:00 to 05:30:59 gets none.
- When someone's call no longer stands, they get one **"Cedar can rest"**, with the next start of the crew that they're now in, or word that it has none. If a fresh call is due at that moment, they get that alone, and otherwise they're called again when their next turn is near. A call no longer stands in just these cases:
  - Its turn hasn't begun, and is no longer expected or is over an hour further off than their notice. That includes a firing that's ended or deleted.
  - Its turn is **cut short**: it ends within 15 minutes of its start, before the time that their last mail gave, or before their "needed now" has gone. The minutes are the clock's, so a turn from 22:10:00 to 22:25:59 is cut short.
  - They're moved to another crew, either before the turn begins, or while the time that they were given or their "needed now" is still to come.
- Whoever pressed for a handover gets no mail about the turn that it began, even if that's cut short. Only a handover counts, so a master whose finish brings their own crew on is mailed like anyone else.
- Only someone's last mail is followed up, and only once it has gone. A mail that's held up says how things stand when it's sent, and a call that never went isn't taken back. One that the relay refuses for good is logged, and counts as sent.
- A turn that the master makes run on longer is still one turn, and one that's split is two. One that's made to start at another chamber is a new turn, with its own mail.
- A turn that drifts into another chamber is still the same turn, so long as it keeps its place in the order of turns and its crew is in the rota of each chamber on the way. A relief that the master skips, or moves down the rota, is no longer expected.
- When a relief is 15 minutes overdue, its people and every master get one mail, "Cedar hasn't taken over". A master needs no crew for this. It goes at once if a change of plan makes the relief that late. It isn't repeated if a cone is bent and then taken back, or if the relief drifts into the next chamber, but is if a longer shift puts the relief off and it's then that late again. One that's held up until the relief has come isn't sent.
- Someone who is shut out or has asked for no mail gets none of any kind, and someone in no crew gets no call or "can rest". If that's undone while their turn is near, they get a call then.
