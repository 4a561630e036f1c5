# Reviews

## 2027-01-08, at 4aac0e1

All of this was seen on the built server. Unless a case says otherwise, cello has the usual panel
Adler, Brandt and Costa, the substitutes Xu and Young, and `min_core` and `min_shared` 2, and all are free.

### Bugs, worst first

**1. A former teacher is seated, with no warning, for some written names that NOTES.md says match.**
Give Adler the name in the first column. Ann puts the second in `other_teachers`, and books. She should
get Brandt, Costa and Xu, since NOTES.md ignores "whether words are joined or split", "initials in any
alphabet" and the listed titles. Each time her teacher was seated, and `teachers_on_panel` was `[]`.

| The judge | Ann wrote | Why it should match |
|-|-|-|
| Maria Rossi, Ph.D. | Maria Elena Rossi | "PhD" is a listed title, and is only split here. "Maria Rossi, PhD" is barred |
| Maria Rossi | M. Rossi, Ph.D. | The same. "M. Rossi, PhD" bars her |
| Maria Dela Cruz | Maria de LaCruz | Only the spaces differ. "Jan Vander Meer" and "Jan van derMeer" fail too |
| சுதா ரகுநாதன் | சு. ரகுநாதன் | An initial and a surname in Tamil. The surname alone bars her |
| किशोरी आमोणकर | कि. आमोणकर | The same in Devanagari |
| Maria E. Rossi | MariaRossi | An initial and a join, each of which is ignored by itself |

**2. A cover can leave an audition uncovered though a substitute fits, and a repeat then covers it.**
This is minor, and takes unusual panels: none of 39,000 random covers of panels chosen at booking met it.
- Cello has the substitutes Wu, Xu, Young and Zhou, and `min_core` and `min_shared` 1. Wu's hours end at 12:00. Young and Zhou taught Bob.
- The office seats Adler, Brandt and Zhou for Ann at 10:00, Adler, Brandt and Xu for Bob at 11:00, and Adler, Costa and Young for Cy at 14:00. It covers Adler for the day.
- Ann and Cy get Xu, so Bob should get Wu, who is free and leaves him the core and a judge in common with each. README.md leaves an audition as it is only if there's no such substitute, and NOTES.md compares panels "as they'll be when it's done". It doesn't promise every combination, but no other choice has to change here.
- Bob was `uncovered`. The same request, sent again at once, gave him Wu.

### For the owner to decide

The documents allow each of these, and each could hurt someone.
- **A cover can cost another applicant their place.** After case 2 of the cover ticket (Ann gets Xu, and Bob gets Young), no panel without Brandt is fair. A pupil of Brandt's who had offers got `no_fair_panel`, and Cy was canceled on listing Brandt. The cover's reply gives no hint of that.
- **The absent judge can be seated again, and the office can't always stop it.** Their hours can't be cleared while one of their auditions is under way. Meanwhile, news that Xu taught Bob put Adler back on Bob's covered panel. A new booking in a covered span got Adler too.
- **A judge can cancel an audition and leave no trace in any reply.** Ann has Brandt, Costa and Xu, since Adler taught her. Brandt declares her a pupil and takes it back. She stays canceled as `former_teacher`, and her `barred_judges` has only Adler.
- **Everyday ways to name a teacher are missed,** as "an extra word and lacks one": "Prof.ssa Rossi" and "Profa. Rossi" for Maria Rossi, "王老师" for 王芳, "山田先生" for 山田太郎, "Yu. Bashmet" for Yuri Bashmet, and "S. O" for Sehun O.
- **An own pianist may be on the panel.** An applicant who named Brandt as `own_pianist` got Brandt as a judge.
- **A cover ignores what the absent judge plays as a pianist.** That audition is in neither list, and then taking the hours away gets a 409 that doesn't say which one it is.
- **"Sonata in A" and "Sonata in a" are one piece,** though some write major and minor that way. A pianist who knew the first, and agreed to no new pieces, was given the second.
- **A stranger can use up a pianist.** One who had just signed up booked nine made-up titles, which filled the only pianist's limit, and the next applicant with a new piece got `no_pianist`. The owner has already chosen open sign-up.

### Tried, with no fault found
- 39,000 random covers, with teachers and gaps in hours, checked against rules 1, 2 and 13 and against every combination of substitutes.
- A stranger on 12 routes, and the wrong callers on a cover. A repeated cover, with and without an idempotency key, across a restart.
- 200 races of three covers for one substitute, with a change of that substitute's hours. Seven kills during or after a cover of 100 auditions, each of which saved all or none.
- On the real clock: covering, saving, moving, canceling and naming a teacher once an audition has begun.
- The years 0000 and 9999, offsets, leap seconds, about 50 pairs of names, and odd titles.
- slow/full_size.sh, whose slowest reply took 3.3 s. Also 10,000 auditions in five days, with 500 judges, 100 pianists and 200 rooms, where the reports, the offers and a cover each took at most 0.15 s.

Not tried: setting the clock back, and upgrading older data.

## 2027-01-08, a second review, at 958f8f8

This looks where the one above didn't, with the same school. All of it was seen on the built server,
apart from setting the clock back, which was simulated.

### Bugs, worst first

**1. A former teacher is seated, with no warning, if their exact Korean or Japanese name is sent decomposed.**
Give Adler the name in the first column. Ann puts the JSON string in the second in `other_teachers`, and
books. It's the same text in Unicode's other normal form (NFD), as pasted text can be, and it looks the
same on a screen. So she should get Brandt, Costa and Xu. She got her teacher, and `teachers_on_panel`
was `[]`. Decomposed Latin, Greek, Cyrillic and Arabic names did match, and so did a Korean title.

| The judge | Ann wrote |
|-|-|
| 김민수 | `"\u1100\u1175\u11b7\u1106\u1175\u11ab\u1109\u116e"` |
| 五嶋みどり | `"五嶋みと\u3099り"` |

The Tamil "கோபால் கொடி" in NFD is missed too, and so is the half-width "ﾔﾏﾀﾞ ﾀﾛｳ" for "ヤマダ タロウ".

**2. The offer at an applicant's own booked time can't be had, and booking it gets 200.** This is minor.
- Ann lists Adler, and books 10:00 to 10:20 in hall, with Brandt, Costa and Xu. She takes Adler off her list. The office changes cello to 30 minutes, in hall2 alone.
- Her offers have 10:00 to 10:30 in hall2, with Adler, Brandt and Costa. README.md says that offers are auditions "that could be booked", so booking 10:00 should give that one, or else it shouldn't be offered.
- The office books 10:00 for her, and gets 200 with the old room, length and panel. Closing hall then gets 409.

**3. Two Turkish titles that differ only in case are two pieces.** This is minor too.
- Pat, the only pianist, knows "Fazıl Say: Sonata" and has agreed to no new pieces. Ann applies with "FAZIL SAY: SONATA", and books.
- She should get Pat, since NOTES.md makes titles one piece "if they differ only in case". "FAURÉ: ÉLÉGIE" works.
- She got 409 `no_pianist`. So did "SAYGUN: İNCİ'NİN KİTABI" against "Saygun: İnci'nin Kitabı". A pianist who is given both forms has `new_pieces` 2.

### For the owner to decide

The documents allow each of these, or don't say, and each could hurt someone.
- **A substitute can become impossible to replace.** Adler's pupil Ann and Brandt's pupil Bob book eight days apart, and both get Xu. Young is free, and would suit both together. But seating Young for either gets 409, covering Xu for either week leaves that audition `uncovered`, and a move gives Xu again. So if Xu leaves, one of them has to be canceled first. Ann was canceled on listing Xu, and couldn't book again. A pupil of Costa and Xu got `no_fair_panel`.
- **An audition is canceled where another pianist would have saved it.** Xu is the only substitute, and is also Ann's pianist. Adler declares her a pupil, and she's canceled. Booking the same time again gave her Brandt, Costa and Xu, with Pat, but no mail tells her to.
- **A judge whose surname is a listed title, or one letter, is barred by their given name alone.** "Anna Schmidt" bars Anna Herr, "Luis Garcia" bars Luis Maestro, and "Sehun Kim" bars Sehun O. A pupil of Brandt's who added Anna Schmidt was canceled, and then got `no_fair_panel`.
- **More teachers are missed:** "Maestro O", "Doctor O" and "Herr O" for Sehun O, though "Dr. O" works, and two in one entry, as in "Prof. Rossi, Prof. Smith" for Maria Rossi.
- **A judge who is removed and appointed again has lost their `other_names`,** so they're no longer barred for a pupil who wrote a maiden name. Also, though only the office is shown those names, any applicant can test a guess at one by `barred_judges`.
- **A judge can't declare a pupil who has signed up but hasn't yet saved their details.** That gets 404.
- **An applicant whom the office cancels can book the same time again at once.**
- **Open-ended hours give a long run of empty pages.** With the rooms open for one day, and Adler until the year 9999, following `next` to the end of the offers took 207,664 requests and 74 s. Only two had offers. With hours until 2099 it took 1,562.
- **A curly apostrophe makes another piece.** "Salut d’amour" got `no_pianist` from one who knew "Salut d'amour".
- **Setting the clock back reopens a begun audition,** as README.md warns. Ten minutes back, a teacher who had come to light after the start was on a panel that had yet to begin, though `teachers_on_panel` said so. News of a second teacher then canceled it, and its pieces left the pianist's count.
- **A judge's new name is refused if it makes them nearly everyone's teacher.** Among 10,000 cello auditions, mending 100 took 0.4 s and 1,000 took 3.4 s. The other 8,900 got 422 `over_cpu` after 20 s. A real school is unlikely to meet that.

### Tried, with no fault found
- 383 random schools of 120 steps each, against a separate model, with people in two or three roles, rooms used for both purposes, lengths of 5 to 120 minutes, and ragged hours across midnight. It compared the paged offers, each refusal, which auditions a mend cancels, all four reports, and the bookings after a kill. Only bug 2 differed.
- Upgrading data from builds of 9979310 and bdeaa4a by README.md's steps, with teachers who only now match. Two titles that have become one piece both stay in the repertoire, and count once.
- A second server on the same data, data behind a link, and a journal that's empty, missing, altered or cut short. The server refuses a damaged journal, except that after a kill it takes one that's cut short for a torn write, logs that, and starts without the rest.
- 10,000 applicants for one instrument, with 200,000 distinct new pieces and 100 pianists. No booking or report took over 0.2 s, and the paged lists had each row once. Also 20 of the longest written teachers against 500 judges, nearly all with six names.
- Malformed JSON, repeated and misspelled fields, form bodies, made-up cursors and overlong paths.

Not tried: a full disk, and running out of memory.
