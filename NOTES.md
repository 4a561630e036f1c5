# Notes

## Open questions
None.

## Rules that must always hold
1. No audition that has yet to begin has a known former teacher on its panel, including one whom I've named by the rules below, in any of Unicode's forms. One that has begun has one only if that came to light after its start, and then its application says who.
2. Any two applicants for the same instrument share at least the required number of judges, and each panel keeps the required core of the usual one.
3. My warmup ends shortly before my audition.
4. A pianist is never assigned more distinct new pieces than they agreed to learn, counting those of auditions that began and were then canceled or withdrawn. A piece that they aren't asked to play never counts against them. That survives a crash.
5. No person or room is booked for two things at once, or for a time that they didn't offer.
6. No other applicant can see or change my application. A judge can only give up their own seat, by declaring me a pupil.
7. My confirmed time and rooms survive a crash, and stay as they are until I or the office move that audition. If it is canceled, my application says why, unless it was withdrawn.
8. Once an audition has begun, nothing about it changes, except that the office may cancel it.
9. A booked audition has one of our pianists exactly when it has a *staff piece*, which is an accompanied piece in an application with no `own_pianist`. That holds whatever is changed, and after a crash.
10. Saving my application never moves my audition, or changes its panel.
11. Every application fits its instrument's `accompaniment`: it has an accompanied piece under `required`, and has none under `none`.
12. Covering for an absent judge never moves or cancels my audition, and changes nobody in it but that judge.
13. Each audition that a cover deals with is in exactly one of its lists, and the judge still sits in just those that are `uncovered`. That survives a crash.
14. A cover leaves an audition uncovered only if no substitute could take that seat, with the other panels as the cover leaves them.
15. If I book an offer, and nothing has changed since it was made, I get exactly that audition.

## Other rules
- An offer holds nothing. The first to book a time gets it, and other people's bookings are never rearranged to make room.
- Auditions start on five-minute marks. Warmup is as late as it can be, and rooms and substitutes are tried in the order that the instrument lists them.
- Our pianist is booked for the whole audition, and is whoever is free and has least to add to what they're already learning, which includes the pieces of an audition that's being moved. Only staff pieces count, there and against the limit, and a title may be one for some applicants and not for others.
- A pianist's limit covers all of their stored auditions, past ones too. Canceling or withdrawing before the start frees the pieces.
- If an audition is canceled or withdrawn after its start, its staff pieces that are then new to the pianist go on counting, each once. They stay on the music list and in `new_pieces`, and that audition still counts toward `first_needed`, though it leaves `auditions`.
- Such a piece is forgotten once the pianist lists it as known, even if they later take it off that list. It doesn't stop the office from removing the pianist, and goes with them.
- Two titles are the same piece if they differ only in case, spacing or unseen marks, as "Op.24" and "op. 24" do. `I`, `i`, `İ` and `ı` are one letter. `'`, `‘` and `’` are one mark, and so are `"`, `“` and `”`. Running two words or two numbers together makes another piece, and so does any other spelling.
- Stored titles that have become one piece count once. Both stay in a repertoire or a list of known pieces until it's saved again.
- A written teacher's name bars a judge if either name has all of the other's words, ignoring case, accents, order, initials and the titles that src/names.stet lists, such as "Prof.", "Mme" and "PhD", which may be written "Ph.D.". An initial is one letter in any alphabet, with any vowel sign or other mark on it. In Chinese, Japanese and Korean, part of a word counts too.
- Neighboring words count as being in the other name if neighbors there spell the same, as with "DeLay" and "De Lay", or "Dela Cruz" and "de LaCruz". That's tried with both names' titles and initials, and without them. So two names match if, without those, they differ only in where the spaces fall.
- A name that has only titles and initials goes by its letters that have a vowel sign ("क. झा"), or else by a title that can be a surname ("Dr. Maestro"), or else by its initials ("Dr. O").
- A name is the same name whether it's composed or decomposed, and full-width or half-width, whoever sends it.
- One person may be a judge, a pianist and an applicant, but has only one part in any audition, and one set of hours. No time is allowed for moving between auditions.
- If a former teacher comes to light before the audition, it keeps its time and gets another fair panel. Its other usual judges stay, and so do its substitutes where that's fair, even ones no longer listed. An empty seat goes to a usual judge before a substitute. If no such panel is free, it's canceled, and the application says `"canceled": "former_teacher"`. No mail is sent.
- News of a former teacher is accepted even after an audition has begun, which is at its own start and not its warmup's. That audition stands until the office cancels it, and causes no refusal on account of that teacher. Its whole panel still counts toward `min_shared`.
- A judge's old name stops counting when they're renamed, unless the office adds it to `other_names`.
- If a judge's new name makes them the teacher of several applicants, those panels are mended one at a time. One that's still to be mended never costs another its audition.
- A cover keeps rules 1 and 2, so it passes over a substitute who taught the applicant, or whose panel would lack the core or share too few judges with another. The substitute is listed last on the panel.
- A cover compares panels as they'll be when it's done, so two that need the absent judge in common can both get one substitute. Earlier auditions choose first. A choice that doesn't suit a later panel that's left uncovered is struck out, and they all choose again.
- Those whom a cover has given a substitute then keep them, and the rest start afresh, until that covers nobody more. So repeating a cover at once changes nothing. Not every combination is tried.
- A change of staff pieces keeps the pianist if they can take it, and otherwise finds one as at booking, or gets 409 `no_pianist`. So does an audition's first staff piece. If none is left, the pianist is released at once.
- An `own_pianist` with no piece to accompany gets 400, even where `accompaniment_required` would apply too.
- Changing an instrument's `accompaniment` never alters an application, so pieces that were saved under `none` stay unaccompanied until they're saved again.
- Any other change that would break a booking, such as withdrawing hours or lowering a limit, gets 409. Hours that have passed needn't be entered again.
- Changing an instrument's lengths, rooms or substitutes leaves its bookings as they are. Its usual panel, `min_core` and `min_shared` have to suit all of them, so each season needs a new instrument id.
- A judge stays in the room only between auditions of theirs that are back to back.
- A room, a judge, a pianist or an instrument can't be removed while something uses it.
- An id for a room or an instrument is 1 to 40 lower-case letters, digits and hyphens. A name or a title is at most 200 bytes.
- A list has at most 9 usual judges, 10 substitutes, 50 rooms of each kind, 500 spans of hours, 20 teachers of each kind, 5 other names, 20 pieces to play or 2,000 known pieces.
- There are at most 50,000 accounts, 500 judges, 100 pianists, 200 rooms, 200 instruments and 10,000 applications, of which one applicant may have 5.

### Decided by the owner
- An applicant may take a teacher off their list, and no record is kept. That teacher can then sit, unless they've declared the pupil.
- The office doesn't confirm written teachers. README.md says which names are missed.
- A move chooses the panel and the pianist afresh, so it undoes the office's choice of them.
- The required core and the required number of shared judges are two numbers, `min_core` and `min_shared`, and both are enforced. `min_shared` can't be more than `min_core`.
- A judge who is only busy isn't replaced. Offers wait for the usual judges who aren't barred, and only the office can seat a substitute for another reason.
- Warmup ends 5 to 15 minutes before the audition.
- The pianist is booked for the audition alone, and not for the warmup.
- A missing time, an offered substitute or a refusal may show that someone has booked, with which judges, or that a pianist is learning a piece. None of those says who.
- Anyone who signs up may apply and book, without the office's approval. The office can withdraw an application, but no route closes an account or changes a password.
