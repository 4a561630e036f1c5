# Reviews

## 2027-01-08, at 4aac0e1

All of this was seen on the built server. Unless a case says otherwise, cello has the usual panel
Adler, Brandt and Costa, the substitutes Xu and Young, and `min_core` and `min_shared` 2, and all are free.

### Bugs, worst first

**1. A former teacher is seated, with no warning, for some written names that NOTES.md says match.**
Give Adler the name in the first column. Ann puts the second in `other_teachers`, and books. She should
get Brandt, Costa and Xu, since NOTES.md ignores "whether words are joined or split", "initials in any
alphabet" and the listed titles. Each time her teacher was seated, and `teachers_on_panel` was `[]`.

| The judge | Ann wrote | Why it should match |
|-|-|-|
| Maria Rossi, Ph.D. | Maria Elena Rossi | "PhD" is a listed title, and is only split here. "Maria Rossi, PhD" is barred |
| Maria Rossi | M. Rossi, Ph.D. | The same. "M. Rossi, PhD" bars her |
| Maria Dela Cruz | Maria de LaCruz | Only the spaces differ. "Jan Vander Meer" and "Jan van derMeer" fail too |
| சுதா ரகுநாதன் | சு. ரகுநாதன் | An initial and a surname in Tamil. The surname alone bars her |
| किशोरी आमोणकर | कि. आमोणकर | The same in Devanagari |
| Maria E. Rossi | MariaRossi | An initial and a join, each of which is ignored by itself |

**2. A cover can leave an audition uncovered though a substitute fits, and a repeat then covers it.**
This is minor, and takes unusual panels: none of 39,000 random covers of panels chosen at booking met it.
- Cello has the substitutes Wu, Xu, Young and Zhou, and `min_core` and `min_shared` 1. Wu's hours end at 12:00. Young and Zhou taught Bob.
- The office seats Adler, Brandt and Zhou for Ann at 10:00, Adler, Brandt and Xu for Bob at 11:00, and Adler, Costa and Young for Cy at 14:00. It covers Adler for the day.
- Ann and Cy get Xu, so Bob should get Wu, who is free and leaves him the core and a judge in common with each. README.md leaves an audition as it is only if there's no such substitute, and NOTES.md compares panels "as they'll be when it's done". It doesn't promise every combination, but no other choice has to change here.
- Bob was `uncovered`. The same request, sent again at once, gave him Wu.

### For the owner to decide

The documents allow each of these, and each could hurt someone.
- **A cover can cost another applicant their place.** After case 2 of the cover ticket (Ann gets Xu, and Bob gets Young), no panel without Brandt is fair. A pupil of Brandt's who had offers got `no_fair_panel`, and Cy was canceled on listing Brandt. The cover's reply gives no hint of that.
- **The absent judge can be seated again, and the office can't always stop it.** Their hours can't be cleared while one of their auditions is under way. Meanwhile, news that Xu taught Bob put Adler back on Bob's covered panel. A new booking in a covered span got Adler too.
- **A judge can cancel an audition and leave no trace in any reply.** Ann has Brandt, Costa and Xu, since Adler taught her. Brandt declares her a pupil and takes it back. She stays canceled as `former_teacher`, and her `barred_judges` has only Adler.
- **Everyday ways to name a teacher are missed,** as "an extra word and lacks one": "Prof.ssa Rossi" and "Profa. Rossi" for Maria Rossi, "王老师" for 王芳, "山田先生" for 山田太郎, "Yu. Bashmet" for Yuri Bashmet, and "S. O" for Sehun O.
- **An own pianist may be on the panel.** An applicant who named Brandt as `own_pianist` got Brandt as a judge.
- **A cover ignores what the absent judge plays as a pianist.** That audition is in neither list, and then taking the hours away gets a 409 that doesn't say which one it is.
- **"Sonata in A" and "Sonata in a" are one piece,** though some write major and minor that way. A pianist who knew the first, and agreed to no new pieces, was given the second.
- **A stranger can use up a pianist.** One who had just signed up booked nine made-up titles, which filled the only pianist's limit, and the next applicant with a new piece got `no_pianist`. The owner has already chosen open sign-up.

### Tried, with no fault found
- 39,000 random covers, with teachers and gaps in hours, checked against rules 1, 2 and 13 and against every combination of substitutes.
- A stranger on 12 routes, and the wrong callers on a cover. A repeated cover, with and without an idempotency key, across a restart.
- 200 races of three covers for one substitute, with a change of that substitute's hours. Seven kills during or after a cover of 100 auditions, each of which saved all or none.
- On the real clock: covering, saving, moving, canceling and naming a teacher once an audition has begun.
- The years 0000 and 9999, offsets, leap seconds, about 50 pairs of names, and odd titles.
- slow/full_size.sh, whose slowest reply took 3.3 s. Also 10,000 auditions in five days, with 500 judges, 100 pianists and 200 rooms, where the reports, the offers and a cover each took at most 0.15 s.

Not tried: setting the clock back, and upgrading older data.
