# Reviews

## 2027-01-09, a second look at the same code (22da9ef)
Two bugs were found, both in the page. No rule of SPEC.md was seen to break.

I read the server and the page, and tried what the review below hadn't, on the built server and in Chromium:
- Every screen as a dancer, a choreographer and the director, some at a phone's width. Dates and casts entered by the keys, odd numbers and addresses, and the tables' sorting and search.
- A slow network and none, Back and reload with a form half filled, one sheet on two devices, and a sign-out or a disabled account with a dialog open.
- Joining, joining when already invited, and an invitation that's withdrawn and sent again.
- Data saved by the app's first version (1a2bda8), and a kill after 1,310 bookings in quick succession. Nothing was lost. A second server on the folder and a flipped bit were both refused. A log that was cut in half started with a warning, and without the bookings that were cut off.

I couldn't try `stet deploy docker` or out/backup, since this machine lacks the tool for them.

### Bugs
**1. "Calls", the first link in the navigation, does nothing.** That's for everyone, on a phone too, and in the build from `stet release`.
- *Input:* Ann signs in, opens Your week, and presses Calls.
- *Right answer:* "Your calls" opens. It's the screen where SPEC.md's dancers "see their calls and what they've missed", and where choreographers find the attendance to record.
- *What it did:* the screen stayed as it was, with no message. The console had "Uncaught Error: this link has data that doesn't fit in its address, such as an empty part of its path". The Tab key skips the link. Pressing the company's name does get there.

**2. The planner overwrites a day that's being typed, and can then book another.** It takes a slow connection. It happened in most tries with replies 200 to 500 ms late, and in none at 100 ms or less.
- *Input:* on January 9, 2027, with replies 250 ms late, Mara opens Plan, clicks the month in Day, and types 01202028 at 150 ms a key. She presses Book on Finale, and confirms.
- *Right answer:* Day shows 01/20/2028, and that's the day that's ranked and booked, since it's what she typed.
- *What it did:* Day showed 01/20/0028, the dialog said "Wed, Jan 20" with no year, and the rehearsal was booked for January 20, **2027**. With a date in this year, the right day is planned, but Day shows the year 0027 until she leaves the field.

### For the owner to decide
Each of these was seen, and may be what you want. The likeliest to hurt come first.
1. **Changing the planner's Start can change its Day.** At 18:17 on January 9, Plan opens on January 10 at 17:00. Mara leaves Day alone and sets Start to 20:00. Day becomes January 9, and the booking is for that same evening. Should a day that has been shown stay?
2. **Withdrawing an invitation takes one click, and loses that person's practice.** Eve is invited, cast and given 60 minutes before she has chosen a password. The director withdraws the invitation, with no question asked, and invites the same address again. The Eve who signs in has no calls, and 0 minutes once she's cast. The old Eve stays in the section as essential, and nothing there says that she's gone.
3. **Taking a dancer out of a section and putting them back loses all their calls to it.** Ann had four, and then none. Each has to be made again on its own page. NOTES.md has the rule, but the form doesn't warn of it.
4. **Lists never show a year.** In January 2027, an exam entered for February 15, 2028 by mistake is listed as "Tue, Feb 15", and Ann can still be called on February 15, 2027. A call in 2028 has no year either.
5. **Saving a sheet with nobody ticked can't be undone.** One press, with no question asked, makes the rehearsal "Held" with everyone absent. The sheet can be corrected, but a rehearsal that never took place can no longer be canceled.
6. **Someone who has left still counts as short.** Once Cy's account is disabled, the piece says "Cy short 120 min", and doesn't say that he has left. No booking can clear that.
7. **Nobody can change their name.** So the first director is always "Director", and their dancers read "Talk to Director."
8. **Enter on a name that matches nobody saves the section.** Mara casts Ann by typing her name and Enter, and then mistypes the next. The dialog closes, and the section is added with only Ann.
9. **"Tick everyone called" doesn't outlast a reload or Back.** Unsaved ticks that were made one by one came back after a reload. After that button the sheet came back empty, with a notice only where minutes had been typed.
10. **Back-to-back calls of 15 minutes cover each other in Your week.** All but the last have their titles cut in half, and none shows its hours.

## 2027-01-09, after releasing dancers was added (8dabad7)
One small bug was found. No rule of SPEC.md was seen to break, and no saved data was lost.

I read the server and the page, and tried the built server by its calls and in Chromium:
- Double clicks on Release, Call and Undo, and forms whose rows changed while they were open: a booking, a sheet, a section and a draft.
- Callers who aren't the choreographer, 40 races of four bookings for one dancer, a kill and a restart, repeated invitations, and a changed ADMIN_EMAIL.
- Namesakes, names with braces, markup or 100 Chinese characters, the years 1 and 9999, a reader in another time zone, and changes of the studio's zone.
- A piece at every limit. Each of its screens came up in under a second, and booking 199 lines took 1.3 s.

### Bug
**1. A section's form can be refused over a dancer whom it doesn't show.** It takes two tabs or devices.
- *Input:* Finale has Ann, Bo, Cy and Di ★. Mara opens Edit Finale and ticks "Bo is essential". In another tab she takes Bo out of Finale and saves. Back in the first, she presses Save, is told that the section has changed, and presses Save again.
- *Right answer:* the form now shows Di ★, Ann and Cy, which is a valid cast. So it should save that, or else show Bo so that she can untick him.
- *What it did:* that press and the next were refused with "An essential dancer has to be in the section's cast." Bo was nowhere in the form, and its only tick was Di's.

### For the owner to decide
Each of these was seen, and may be what you want. The likeliest to hurt come first.
1. **Who is called gives away what rule 10 of NOTES.md hides.** Bo misses the one rehearsal of a 60-minute section, and Mara books a draft. Ann then sees that it calls just Di ★ and Bo, so she can tell that he missed it, and that he has 60 minutes booked. Should dancers see who else is called, or should the rule allow for it?
2. **A trip with hours blocks only those hours of each day.** Ann enters Friday to Sunday, from 17:00 to 20:00, meaning the whole weekend. Mara can still call her on Saturday at 10:00. A weekly busy time that never occurs, such as Saturdays from a Tuesday to that Thursday, is also saved with no warning.
3. **Nobody is told of a release.** Cy's call just goes, where a canceled one would stay, marked as canceled. So he may still turn up.
4. **A skipped call can cost practice for good.** Bo skips Mara's 10:00 call and dances at Theo's. Theo can give him "at most 0 minutes". It's too late to release him, and once Mara has saved her sheet she can't cancel either.
5. **A rehearsal that has ended counts for nothing until it's recorded.** Its dancers show as short by all of it, and a draft offers those minutes again.
6. **A rehearsal stands when an essential dancer can't come.** Di ★ becomes busy and can't be released, as NOTES.md's open question says. The others still have its minutes as booked, so they aren't short.
7. **Disabling a choreographer can't be undone.** Their upcoming rehearsals stay canceled when they're enabled again. While they're gone, not even the director can record their attendance.
8. **Namesakes aren't always told apart.** With two Anns in the booking dialog, the refusal is "Ann is busy then.", which doesn't say whom to untick. A demoted choreographer gets two rows that both say "Ann", each with Release.
9. **Archiving a piece also takes its rehearsals off "What you've missed".** NOTES.md says only that it leaves the lists of practice.
10. **A new time zone can put a booking over the hour that the clocks skip.** One for 2:00 to 3:00 on March 14, 2027, booked on UTC, is still upcoming and counts 60 booked minutes once the zone is Chicago's.

### What's called proved
In a scratch copy, these six slips together left all 137 claims proved. README.md now says that those jobs are only tested.
- A canceled rehearsal still takes its dancers' time.
- Someone whose invitation is withdrawn isn't marked as having left.
- The planner says that every time has passed, shows everyone as free in "Who's free", and lists the ranking backward.
- A rehearsal's warning names dancers who can come.
