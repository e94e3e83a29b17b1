# Reviews

## 2027-01-09, after releasing dancers was added (8dabad7)
One small bug was found. No rule of SPEC.md was seen to break, and no saved data was lost.

I read the server and the page, and tried the built server by its calls and in Chromium:
- Double clicks on Release, Call and Undo, and forms whose rows changed while they were open: a booking, a sheet, a section and a draft.
- Callers who aren't the choreographer, 40 races of four bookings for one dancer, a kill and a restart, repeated invitations, and a changed ADMIN_EMAIL.
- Namesakes, names with braces, markup or 100 Chinese characters, the years 1 and 9999, a reader in another time zone, and changes of the studio's zone.
- A piece at every limit. Each of its screens came up in under a second, and booking 199 lines took 1.3 s.

### Bug
**1. A section's form can be refused over a dancer whom it doesn't show.** It takes two tabs or devices.
- *Input:* Finale has Ann, Bo, Cy and Di ★. Mara opens Edit Finale and ticks "Bo is essential". In another tab she takes Bo out of Finale and saves. Back in the first, she presses Save, is told that the section has changed, and presses Save again.
- *Right answer:* the form now shows Di ★, Ann and Cy, which is a valid cast. So it should save that, or else show Bo so that she can untick him.
- *What it did:* that press and the next were refused with "An essential dancer has to be in the section's cast." Bo was nowhere in the form, and its only tick was Di's.

### For the owner to decide
Each of these was seen, and may be what you want. The likeliest to hurt come first.
1. **Who is called gives away what rule 10 of NOTES.md hides.** Bo misses the one rehearsal of a 60-minute section, and Mara books a draft. Ann then sees that it calls just Di ★ and Bo, so she can tell that he missed it, and that he has 60 minutes booked. Should dancers see who else is called, or should the rule allow for it?
2. **A trip with hours blocks only those hours of each day.** Ann enters Friday to Sunday, from 17:00 to 20:00, meaning the whole weekend. Mara can still call her on Saturday at 10:00. A weekly busy time that never occurs, such as Saturdays from a Tuesday to that Thursday, is also saved with no warning.
3. **Nobody is told of a release.** Cy's call just goes, where a canceled one would stay, marked as canceled. So he may still turn up.
4. **A skipped call can cost practice for good.** Bo skips Mara's 10:00 call and dances at Theo's. Theo can give him "at most 0 minutes". It's too late to release him, and once Mara has saved her sheet she can't cancel either.
5. **A rehearsal that has ended counts for nothing until it's recorded.** Its dancers show as short by all of it, and a draft offers those minutes again.
6. **A rehearsal stands when an essential dancer can't come.** Di ★ becomes busy and can't be released, as NOTES.md's open question says. The others still have its minutes as booked, so they aren't short.
7. **Disabling a choreographer can't be undone.** Their upcoming rehearsals stay canceled when they're enabled again. While they're gone, not even the director can record their attendance.
8. **Namesakes aren't always told apart.** With two Anns in the booking dialog, the refusal is "Ann is busy then.", which doesn't say whom to untick. A demoted choreographer gets two rows that both say "Ann", each with Release.
9. **Archiving a piece also takes its rehearsals off "What you've missed".** NOTES.md says only that it leaves the lists of practice.
10. **A new time zone can put a booking over the hour that the clocks skip.** One for 2:00 to 3:00 on March 14, 2027, booked on UTC, is still upcoming and counts 60 booked minutes once the zone is Chicago's.

### What's called proved
In a scratch copy, these six slips together left all 137 claims proved. README.md now says that those jobs are only tested.
- A canceled rehearsal still takes its dancers' time.
- Someone whose invitation is withdrawn isn't marked as having left.
- The planner says that every time has passed, shows everyone as free in "Who's free", and lists the ranking backward.
- A rehearsal's warning names dancers who can come.
