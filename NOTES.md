# Notes

## Open questions
None.

## Rules that must always hold
1. No audition that has yet to begin has a known former teacher on its panel, including one whom I've named by the rules below, in any of Unicode's forms. One that has begun has one only if that came to light after its start, and then its application says who.
2. Any two applicants for the same instrument share at least `min_shared` judges, and each panel keeps `min_core` of the usual ones.
3. My warmup ends 5 to 15 minutes before my audition.
4. A pianist is never assigned more distinct new pieces than they agreed to learn. That counts the staff pieces of all their stored auditions, past ones too, and those left over, but no piece that they aren't asked to play. It survives a crash.
5. No person or room is booked for two things at once, or for a time that they didn't offer. One person may be a judge, a pianist and an applicant, but has only one part in any audition.
6. No other applicant can see or change my application. A judge can only give up their own seat, by declaring me a pupil.
7. My confirmed time and rooms survive a crash, and stay as they are until I or the office move that audition. Saving my application keeps its panel too, and a cover never cancels it, and changes nobody in it but the absent judge. If it is canceled, my application says why, unless it was withdrawn.
8. Once an audition has begun, which is at its own start and not its warmup's, nothing about it changes, except that the office may cancel it.
9. A booked audition has one of our pianists exactly when it has a staff piece, whatever is changed, and after a crash.
10. Every application fits its instrument's `accompaniment`: it has an accompanied piece under `required`, and has none under `none`.
11. Each audition that a cover deals with is in exactly one of its lists, and the judge still sits in just those that are `uncovered`, even after a crash. One is uncovered only if no substitute could take that seat, with the other panels as the cover leaves them.
12. If I book an offer, and nothing has changed since it was made, I get exactly that audition.

## Other rules

### Booking
- An offer holds nothing. The first to book a time gets it, and other people's bookings are never rearranged to make room.
- Auditions start on five-minute marks, and no time is allowed for moving between them. Warmup is as late as it can be, and rooms and substitutes are tried in the order that the instrument lists them.
- In the report of entrances and exits, a judge stays in the room only between auditions of theirs that are back to back.

### Pianists and pieces
- Our pianist is whoever is free and has least to add to what they're already learning, which includes the pieces of an audition that's being moved. A title may be a staff piece for some applicants and not for others.
- When an application's staff pieces change, it keeps its pianist if they can take them, and otherwise one is chosen as at booking.
- An `own_pianist` with no piece to accompany gets 400, even where `accompaniment_required` would apply too.
- Canceling or withdrawing before the start frees the pieces. After it, just those that are then new are left over, and the audition still counts toward their `first_needed`, though it leaves the music list's `auditions`.
- A leftover piece is forgotten once the pianist lists it as known, even if they later take it off that list. It doesn't stop the office from removing the pianist, and goes with them.
- Two titles are the same piece if they differ only in case, spacing or unseen marks, as "Op.24" and "op. 24" do. `I`, `i`, `İ` and `ı` are one letter. `'`, `‘` and `’` are one mark, and so are `"`, `“` and `”`. Running two words or two numbers together makes another piece, and so does any other spelling.

### Teachers' names
- A written teacher's name bars a judge if either name has all of the other's words, ignoring case, accents, width, order, initials and the titles that src/names.stet lists, such as "Prof.", "Mme" and "PhD", which may be written "Ph.D.". An initial is one letter in any alphabet, with any vowel sign or other mark on it. In Chinese, Japanese and Korean, part of a word counts too.
- Neighboring words count as being in the other name if neighbors there spell the same, as with "DeLay" and "De Lay", or "Dela Cruz" and "de LaCruz". That's tried with both names' titles and initials, and without them. So two names match if, without those, they differ only in where the spaces fall.
- A name that has only titles and initials goes by its letters that have a vowel sign ("क. झा"), or else by a title that can be a surname ("Dr. Maestro"), or else by its initials ("Dr. O").
- A judge's old name stops counting when they're renamed, unless the office adds it to `other_names`.

### Mends and covers
- A mended panel keeps its other usual judges, and its substitutes where that's fair, even ones no longer listed. An empty seat goes to a usual judge before a substitute.
- If a judge's new name makes them the teacher of several applicants, those panels are mended one at a time. One that's still to be mended never costs another its audition.
- A teacher who stays on a panel that has begun is never the cause of a refusal, and that whole panel still counts toward `min_shared`.
- A cover lists the substitute last on the panel. It compares panels as they'll be when it's done, so two that need the absent judge in common can both get one substitute.
- In a round of a cover, a choice that doesn't suit a later panel that's left uncovered is struck out, and they all choose again. Those who are then covered keep their substitutes, and the rest start afresh in the next round. Not every combination is tried.

### Changing the school
- Any other change that would break a booking, such as withdrawing hours or lowering a limit, gets 409. Hours that have passed needn't be entered again.
- Changing an instrument's lengths, rooms or substitutes leaves its bookings as they are. Its usual panel, `min_core` and `min_shared` have to suit all of them, so each season needs a new instrument id.
- Changing an instrument's `accompaniment` never alters an application, so pieces that were saved under `none` stay unaccompanied until they're saved again.
- A room, a judge, a pianist or an instrument can't be removed while something uses it.
- A person has one set of hours, which goes when they're neither a judge nor a pianist.

### Sizes
- An id for a room or an instrument is 1 to 40 lower-case letters, digits and hyphens. A name or a title is at most 200 bytes.
- A list has at most 9 usual judges, 10 substitutes, 50 rooms of each kind, 500 spans of hours, 20 teachers of each kind, 5 other names, 20 pieces to play or 2,000 known pieces.
- There are at most 50,000 accounts, 500 judges, 100 pianists, 200 rooms, 200 instruments and 10,000 applications, of which one applicant may have 5.

### Decided by the owner
- An applicant may take a teacher off their list, and no record is kept. That teacher can then sit, unless they've declared the pupil.
- A move chooses the panel and the pianist afresh, so it undoes the office's choice of them.
- `min_shared` can't be more than `min_core`.
- A judge who is only busy isn't replaced. Offers wait for the usual judges who aren't barred, and only the office can seat a substitute for another reason.
- The pianist is booked for the whole audition, and not for the warmup.
- A missing time, an offered substitute or a refusal may show that someone has booked, with which judges, or that a pianist is learning a piece. None of those says who.
- Anyone who signs up may apply and book, without the office's approval. The office can withdraw an application, but no route closes an account or changes a password.
