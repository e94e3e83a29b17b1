# Notes

## Rules that must always hold
1. **Practice** counts only for dancers who attended, and never for longer than the rehearsal ran. Booked minutes never count as practice.
2. **Essential dancers.** A section is never booked without them, by hand or from a draft. Nobody can be made essential while an upcoming rehearsal would go ahead without them.
3. **One place at a time.** Nobody is called to a rehearsal, or leads one, that overlaps another which they're already called to, lead or are marked present at, whoever booked them, and however. A canceled rehearsal doesn't count, and a call counts even if it was skipped. Someone who comes uncalled is given at most the minutes that lie outside all those others, though minutes that are already saved can be kept or lowered. Where they came uncalled to two, the first sheet that's saved can have the minutes that those share. So no sheet can give a dancer more minutes than their rehearsals cover between them.
4. **Calls.** A rehearsal always calls at least one dancer. Only its section's cast is called, and nobody for a time at which they've already said that they're busy.
5. **Attendance** is recorded only by the section's own choreographer, and only once the rehearsal has begun. Only those who were called or are in the cast are marked present.
6. **Pieces.** Only a piece's own choreographer changes it or its sections, drafts its schedule, or books them. Someone who is only a dancer can bring nobody new into a piece.
7. **A rehearsal** never moves, and its calls change only while it's upcoming. Once it's held or canceled it stays so, until its section is deleted, which isn't before it has ended.
8. **Releases.** Only a rehearsal's own choreographer releases dancers from it, busy or not, and only while it's upcoming. A release is refused whole if it has an essential dancer, or would leave nobody called. It changes nobody else's call, no other rehearsal and no cast, and does nothing for someone who isn't on the call. It's then as if the dancer had never been called, so they can be called again by the usual rules, or marked present if they come. A choreographer who releases themselves still leads the rehearsal.
9. **A draft's** ticked lines are booked all or none, exactly as shown. If nothing has changed and none has begun, they're accepted.
10. **Busy times.** Only you can change yours, and only you can read why you're busy.
11. **Privacy.** A dancer can't learn a castmate's attendance, practice, booked minutes or busy times, beyond what can be worked out from who is called, and what they're shown as that castmate's choreographer. Someone who is only a dancer sees nobody else's address.
12. **The navigation's** links all open their screens.
13. **The planner** books only the day and time that its fields showed when Book was pressed.

## Who may see and do what
- **One server is one company.** Anyone may join it as a dancer, and a visitor sees nothing else until they've signed in.
- **A dancer** sees their calls, their own practice and booked minutes, what they've missed, and the sections, casts and rehearsals of the pieces that they're in, with who is called. After they leave a piece, they can still open a rehearsal that has them on its call.
- **A choreographer** is a dancer too. They start pieces, see the company's names and addresses, and invite dancers. In their own pieces they see each dancer's practice and booked minutes, and when they're busy.
- **The director** is a choreographer too, with no say in other people's pieces. They give roles, disable accounts, and set the company's name and time zone. Directors can demote or disable each other.
- **A choreographer who is demoted** still edits, drafts, books, releases, cancels and records for their pieces, but can't start another. They're offered, and can cast, only those who dance in that piece at the time. So they can't add even themselves, or bring back someone whom they've taken out of its last section. A save that adds anyone else is refused whole. Promoting them again lifts this.
- **Someone whose account is disabled,** or whose invitation is withdrawn, has left. They stay in their casts, but are never free. A piece can't change hands, so a disabled choreographer's upcoming rehearsals are canceled, their pieces count as archived until they're enabled again, and nobody else can record the attendance that they hadn't.

## Other rules that you'd notice
### Times and dates
- All times are the studio's, wherever the reader is. A rehearsal or a busy time ends by midnight, and the planner cuts a later end short.
- A day that's written with its month has its year too, unless that's the current year by the studio's clock. Today's date on Your calls, a refused draft and a refused deletion always have it.
- When the clocks go back, the studio's clock waits for them to catch up.
- Changing the studio's time zone moves its clock, and no rehearsal. One that had begun can then be upcoming again. The change is refused while that would bring one back without an essential dancer, with a dancer who has been taken out, or with a choreographer who has left. Attendance that's been recorded stays. It can be corrected once the new clock reaches the rehearsal, and counts once that reaches its end.
- A person has up to 200 busy times, and adding one clears those that ended before this week. One that's over is shown on the calendar, but can't be opened.

### Names
- Names may repeat. The list that a cast is chosen from has everyone's address, and is searched by both.
- Where two in one cast or on one sheet share a name, ignoring case and spaces, their choreographer is given their addresses too. That's on marking who is essential, choosing whom to call or release, and recording who came, and in each refusal and warning. A refused section goes by the cast in its form, and a draft's lines by the whole piece.

### Pieces and sections
- A piece has up to 50 sections, and a section up to 100 dancers. A section's minutes are what each of its dancers needs, so one dancer's extra practice doesn't make up for another's.
- Wherever a lack is shown, so is what's booked. A piece's page tells its choreographer who is short in each section, unless it's archived.
- Until the reader sorts them, a piece's rehearsals that haven't ended are listed first, soonest first, even if they're canceled or their roll is taken. The rest follow, latest first.
- A dancer who is taken out of a section leaves its upcoming calls, and one who is made essential is called to them. The change is refused if that dancer isn't free, even one who was called already and has since become busy or left, or if an upcoming rehearsal would have nobody called.
- A section's form saves just the dancers and stars that it shows. A dancer who leaves its cast, there or by a save from elsewhere, loses their star in it.
- An archived piece leaves dancers' lists of practice and of what they've missed. Its booked rehearsals stand, and their calls can still be changed.
- Deleting a section deletes its rehearsals. It's refused until the last of them, canceled or not, has ended, and the refusal says when that is. Only a piece with no sections can be deleted.

### The planner
- The ranking and the map count in dancer-minutes, so six who are each short 30 outrank a soloist who is short 90. The running order settles a tie between sections with as many dancers missing. A section with 0 can still be booked by hand. Beside each is the length of its rehearsals that count as booked.
- Plan opens at 17:00, today if that's still to come and otherwise tomorrow, and does so again at any link to it. From then on Day changes only in its field or on the map, and a reload keeps it. Book is off while Day or Start is incomplete, or the ranking is still for another day, start or length.
- Free dancers who aren't essential can be left out of a booking, and called later. If anyone who was chosen has stopped being free, the refusal has their name.

### Drafts
- A draft is for one current piece, and its last day can't be after a show day that's still to come. Each chosen day's hours are cut into back-to-back times of the chosen length, and any remainder is dropped. It needs from 1 to 200 times, counting those that stay empty.
- Earliest first, each time gets the piece's top-ranked section, counting the earlier lines as booked. It never looks ahead, so a better schedule may exist, even one that leaves nobody short where the draft doesn't.
- A line calls the essential dancers, and the free ones who are still short in that section. It stays empty, and says why, if it has begun, the clocks skip it, the choreographer isn't free, no section can go ahead, or those that can have no free dancer who is short.
- A draft saves nothing, holds nobody's time, and stays as it was made until it's drafted again, even if its form is edited. Unticking a line changes who would still be short, and no other line. Drafting again ticks every line.
- The ticked lines are held to just the rules of a single booking, so a show day that has moved since doesn't stop them. If any is refused, the message gives the earliest such day and time, and why. Its time is written as the lines' are, in the reader's format.

### When plans change
- A call stands if the dancer then becomes busy or leaves, even if they're essential. They and the choreographer are both warned. A choreographer who becomes busy is only warned if they're on the call too. The button beside the warning releases those whom it named when it was pressed, apart from any who are essential.
- A rehearsal can be canceled until its attendance is recorded. It stays on its dancers' lists, marked as canceled, until it would have ended, even if they're taken out of the piece meanwhile. Calls aren't mailed.

### Attendance
- Attendance can be for part of a rehearsal, and can be corrected. A sheet with too many minutes is refused whole, with the dancer's name and the most that they can have.
- It can be recorded from a rehearsal's first minute, as a roll call. The rehearsal adds to practice, and is listed as missed, only once it has ended by the studio's clock, with no further save. Until then its page says so.
- A dancer who came uncalled counts as in a rehearsal for all of it. A choreographer who has cast them elsewhere can tell that much while it's under way, or if they have an overlapping rehearsal of their own.
- So that a sheet stays private, someone who skips its call to dance elsewhere gets no practice for that time, unless the rehearsal that called them is canceled.
- A dancer has missed any recorded rehearsal of their sections that they didn't attend in full, even if they weren't called.
