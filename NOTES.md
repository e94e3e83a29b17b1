# Notes

## Open questions
- None. The owner has settled all that the reviews of 2027-01-09 put to them, and the rules below stand.

## Rules that must always hold
1. Practice minutes count only for dancers who attended, and never for longer than the rehearsal ran. Booked minutes never count as practice.
2. A section is never booked without its essential dancers, by hand or from a draft. Nobody can be made essential while an upcoming rehearsal would go ahead without them, and an essential dancer is never released. A rehearsal always calls at least one dancer, so its last is never released either.
3. Nobody is called to a rehearsal, or leads one, that overlaps another which they're already called to, lead or are marked present at, whoever booked them, and however. Someone who comes uncalled is given at most the minutes that it has outside all those others, though minutes that are already saved can be kept or lowered. So no sheet can give a dancer more minutes than their rehearsals cover between them.
4. Only a section's own choreographer records its attendance, and only once the rehearsal has begun.
5. Only a piece's own choreographer changes it or its sections, drafts its schedule, or books them.
6. Nobody is called for a time at which they've already said that they're busy.
7. Only you can change your busy times, and only you can read why you're busy.
8. Only a section's cast is called to it, and only those who were called or are in the cast are marked present.
9. A rehearsal never moves, and its calls change only while it's upcoming. Once it's held or canceled it stays so, until its section is deleted, which isn't before it has ended.
10. A dancer can't learn a castmate's attendance, practice, booked minutes or busy times, beyond what can be worked out from who is called, and what they're shown as that castmate's choreographer.
11. Someone who is only a dancer can bring nobody new into a piece, and sees nobody else's address.
12. A draft's ticked lines are booked all or none, exactly as shown. If nothing has changed and none has begun, they're accepted.
13. Only a rehearsal's own choreographer releases anyone from it, and only while it's upcoming. A release changes nobody else's call, no other rehearsal, and no cast.
14. Every link in the navigation opens its screen.
15. The planner books only the day and time that its fields showed when Book was pressed.

## Who may see and do what
- **One server is one company.** Anyone may join it as a dancer, and its director chooses the choreographers.
- **A visitor** can join or sign in, and sees nothing else.
- **A dancer** enters their busy times. They see their calls, their own practice and booked minutes, what they've missed, and the sections, casts and rehearsals of the pieces that they're in, with who is called. After they leave a piece, they can still open a rehearsal that has them on its call. They don't see anyone else's address, attendance, practice or busy times.
- **A choreographer** is a dancer too. They start pieces, see the company's names and addresses, and invite dancers. In their own pieces they cast, draft, book, release, cancel and record attendance, and see each dancer's practice, booked minutes and when, but not why, they're busy.
- **The director** is a choreographer too, with no say in other people's pieces. They give roles, disable accounts, and set the company's name and time zone.

## Other rules that you'd notice
- All times are the studio's, wherever the reader is. A rehearsal or a busy time ends by midnight.
- A day that's written with its month has its year too, unless that's the current year by the studio's clock. Today's date on Your calls, a refused draft and a refused deletion always have it.
- A rehearsal can't be booked over the hour that the clocks skip, since it would count minutes that never ran. When they go back, the studio's clock waits for them to catch up.
- Changing the studio's time zone moves its clock, and no rehearsal. One that had begun can then be upcoming again. The change is refused while that would bring one back without an essential dancer, with a dancer who has been taken out, or with a choreographer who has left. Attendance that's been recorded stays. It can be corrected once the new clock reaches the rehearsal, and counts once that reaches its end.
- Names may repeat. The list that a cast is chosen from has everyone's address, and is searched by both. Where two in one cast or on one sheet share a name, ignoring case and spaces, their addresses are also shown where the choreographer marks who is essential, chooses whom to call or release, and records who came. A draft shows them for any two in its piece.
- A refusal, or a warning of who can no longer come, gives a dancer's address if they have a namesake in that section or on that sheet. For a refused section, that goes by the cast in its form. Someone who is only a dancer gets the bare name.
- A section's minutes are what each of its dancers needs. One dancer's extra practice doesn't make up for another's.
- A dancer's **booked** minutes in a section come from its rehearsals that aren't canceled, haven't ended and aren't after the show day. Each gives its length to those it calls, unless they've since left or become busy for any of it. Once its roll is taken, the sheet's minutes count instead. Here and in a draft, a show day that's past counts as none.
- A dancer is **short** by what they lack less what's booked, and never below 0. Wherever a lack is shown, so is what's booked. A piece's page tells its choreographer who is short in each section, unless it's archived.
- The ranking and the map add up what the free dancers are short, in dancer-minutes, so six who are each short 30 outrank a soloist who is short 90. A tie goes to the section with fewer dancers missing, and then to the running order. A section with 0 can still be booked by hand. Beside each is the length of its rehearsals that count as booked.
- Plan opens at 17:00, today if that's still to come and otherwise tomorrow, and does so again at any link to it. From then on Day changes only in its field or on the map, and a reload keeps it. Book is off while Day or Start is incomplete, or the ranking is still for another day, start or length.
- A draft is for one current piece, and its last day can't be after the show day. Each chosen day's hours are cut into back-to-back times of the chosen length, and any remainder is dropped. It needs from 1 to 200 times, counting those that stay empty.
- Earliest first, each time of a draft gets the piece's top-ranked section, counting the earlier lines as booked. It calls the essential dancers, and the free ones who are still short in that section. It stays empty, and says why, if it has begun, the clocks skip it, the choreographer isn't free, no section can go ahead, or those that can have no free dancer who is short.
- A draft saves nothing, holds nobody's time, and stays as it was made until it's drafted again, even if its form is edited. Unticking a line changes who would still be short, and no other line. Drafting again ticks every line.
- A draft's ticked lines are held to just the rules of a single booking, so a show day that has moved since doesn't stop them. If any is refused, the message gives the earliest such day and time, and why. Its time is written as the lines' are, in the reader's format.
- A booking starts in the future, calls at least one dancer, and needs its choreographer to be free too. Free dancers who aren't essential can be left out, and called later.
- If anyone who was chosen has stopped being free, the whole booking is refused, with their name.
- A call stands if the dancer then becomes busy or leaves, even if they're essential. They and the choreographer are both shown the conflict, and the choreographer decides whether to release them or cancel. A choreographer who becomes busy is only warned if they're on the call too.
- A dancer can be **released** from one rehearsal, busy or not, and it's then as if they had never been called to it. They stay in the section, can be called again by the usual rules, and can be marked present if they come. Releasing someone who isn't on the call does nothing. A choreographer who releases themselves still leads it.
- The button beside the warning releases those whom the warning named when it was pressed, apart from any who are essential. A release is refused whole if it has an essential dancer, or would leave nobody called.
- A dancer who is taken out of a section is released from its upcoming calls. One who is made essential is called to them, and the change is refused if they aren't free. If they were called already, it's refused if they've since become busy or left. It's also refused if it would leave an upcoming rehearsal with nobody called.
- A section's form saves just the dancers and stars that it shows. A dancer who leaves its cast, there or by a save from elsewhere, loses their star in it.
- Attendance can be for part of a rehearsal, can include someone in the cast who wasn't called, and can be corrected. A dancer who came uncalled counts as in a rehearsal for all of it. A choreographer who has cast them elsewhere can tell that much while it's under way, or if they have an overlapping rehearsal of their own.
- In rule 3, a canceled rehearsal doesn't count, and a call counts even if it was skipped. Where a dancer came uncalled to two, the first sheet that's saved can have the minutes that they share. A sheet with too many is refused whole, with the dancer's name and the most that they can have.
- A rehearsal can be canceled until its attendance is recorded. It stays on its dancers' lists, marked as canceled, until it would have ended, even if they're taken out of the piece meanwhile. Calls aren't mailed.
- Attendance can be recorded from a rehearsal's first minute, as a roll call. The rehearsal adds to practice, and is listed as missed, only once it has ended by the studio's clock, with no further save. Until then its page says so.
- Until the reader sorts them, a piece's rehearsals that haven't ended are listed first, soonest first, even if they're canceled or their roll is taken. The rest follow, latest first.
- A dancer has missed any recorded rehearsal of their sections that they didn't attend in full, even if they weren't called.
- An archived piece can't be booked, and leaves dancers' lists of practice. Its booked rehearsals stand, and dancers can still be released from them.
- Deleting a section deletes its rehearsals. It's refused until the last of them, canceled or not, has ended, and the refusal says when that is. Only a piece with no sections can be deleted.
- Someone whose account is disabled stays in their casts, but is never free.
- A piece can't change hands. When a choreographer's account is disabled, their upcoming rehearsals are canceled, and their pieces count as archived until they're enabled again. Nobody else can record the attendance that they hadn't.
- A choreographer who is demoted still edits, drafts, books, releases, cancels and records for their pieces, but can't start another. They're offered, and can cast, only those who dance in that piece at the time. So they can't add even themselves, or bring back someone whom they've taken out of its last section. A save that adds anyone else is refused whole. Promoting them again lifts this.
- A piece has up to 50 sections, and a section up to 100 dancers. A person has up to 200 busy times, and adding one clears those that ended before this week. One that's over is shown on the calendar, but can't be opened.
