# Audition panels and accompanists

This is an HTTP service that books auditions for a conservatory. The office lists its rooms and
instruments, and the judges and pianists enter their hours. Applicants list their pieces and their
former teachers, and choose among the times that are offered.

Each audition gets a warmup room, and a pianist who knows or will learn the pieces if it needs one.
Its panel has none of the applicant's former teachers, and keeps enough judges in common with the other
panels for a fair comparison. NOTES.md has the finer rules, and AGENTS.md has a map of the code.

## Booking a first audition

Build the server, and start it:

    stet build
    OFFICE_NAME=office OFFICE_PASSWORD='a long secret phrase' tmp/main

It listens on 127.0.0.1:8080 and keeps its data in data/. You can change those with `HOST`, `PORT` and
`DATA`. The two `OFFICE_` settings create the office's account, the first time that they're given.

Then paste this into bash in another terminal. It needs curl and jq, and a server with no data yet.

```sh
api() { curl -sS -X "$2" "127.0.0.1:8080$3" -H "Authorization: Bearer $1" ${4:+-H Content-Type:application/json -d "$4"}; echo; }
join() { curl -sS 127.0.0.1:8080/join -d "name=$1&password=a long password" | jq -r '.id + " " + .token'; }
office=$(curl -sS 127.0.0.1:8080/login -d 'name=office&password=a long secret phrase' | jq -r .token)
hours='"hours": [{"start": "2040-03-01T09:00:00Z", "end": "2040-03-01T12:00:00Z"}]'

# The office lists its rooms, and appoints people who have signed up.
for room in hall studio; do api $office PUT /rooms/$room '{"name": "'$room'", '"$hours"'}'; done
judges=()
for name in Adler Brandt Costa Xu; do
  read id token < <(join $name); judges+=($id)
  api $office PUT /judges/$id '{"name": "'$name'"}'
  api $token PUT /availability/$id "{$hours}"
done
read pat token < <(join pat)
api $office PUT /pianists/$pat '{"name": "Pat"}'
api $token PUT /availability/$pat "{$hours}"
api $token PUT /pianists/$pat/repertoire '{"knows": ["Fauré: Élégie"], "max_new_pieces": 2}'
api $office PUT /instruments/cello '{
  "name": "Cello", "audition_minutes": 20, "warmup_minutes": 15,
  "audition_rooms": ["hall"], "warmup_rooms": ["studio"],
  "panel": {"usual": ["'${judges[0]}'", "'${judges[1]}'", "'${judges[2]}'"],
            "substitutes": ["'${judges[3]}'"], "min_core": 2, "min_shared": 2}}'

# Ann says that Adler taught her, applies, asks for two offers, and books 10:00.
read ann token < <(join ann); cello=/applicants/$ann/applications/cello
api $token PUT /applicants/$ann '{"name": "Ann", "faculty_teachers": ["'${judges[0]}'"], "other_teachers": []}'
api $token PUT $cello '{"repertoire": ["Fauré: Élégie", "Popper: Tarantella"]}'
api $token GET "$cello/offers?limit=2"
api $token PUT $cello/audition '{"start": "2040-03-01T10:00:00Z"}'

# The office reads the hall's schedule, the judges' entrances and exits, and Pat's music list.
for report in rooms/hall/schedule rooms/hall/movements pianists/$pat/music; do api $office GET /$report; done
```

Each call prints its reply as JSON. Ann warms up in the studio from 09:40 to 09:55, and plays in the
hall from 10:00 to 10:20 with Pat, who has the Tarantella to learn. Brandt, Costa and Xu hear her,
since Xu has taken Adler's seat.

A substitute such as Xu can sit only if the panel stays fair. Each panel has to keep `min_core` of the
`usual` judges, and has to share `min_shared` judges with every other panel for its instrument.

## Routes

Bodies are JSON, and times are in RFC 3339. People are named by the `id` that signing up returns. *Own*
means that person or the office, and anyone else gets 404. `APP` stands for
`/applicants/:id/applications/:instrument`.

| Route | Who | What |
|-|-|-|
| `POST /join`, `/login`, `/logout` | anyone | `name` and `password` give an `id` and a bearer `token` |
| `GET /members`, `/rooms`, `/pianists` | office | lists |
| `GET /judges`, `/instruments` | signed in | lists |
| `PUT`, `DELETE /rooms/:room` | office | `name`, `hours` |
| `PUT`, `DELETE /judges/:id` | office | `name`, and `other_names`, which are kept if they're left out. The reply has both |
| `PUT`, `DELETE /pianists/:id` | office | `name` |
| `PUT`, `DELETE /instruments/:instrument` | office | the fields in the example, and `accompaniment` |
| `GET`, `PUT /availability/:id` | own | `hours`, which replace the earlier ones |
| `GET /pianists/:id` | own | what they know and agreed to |
| `PUT /pianists/:id/repertoire` | that pianist | `knows`, `max_new_pieces` |
| `GET`, `PUT /applicants/:id` | own | `name`, `faculty_teachers` (ids), `other_teachers` (names). The reply has `barred_judges` |
| `PUT`, `DELETE /judges/:id/pupils/:applicant` | own | a judge declares a former pupil |
| `GET /applicants/:id/applications` | own | each with its `audition`, or why it was `canceled`, and `teachers_on_panel` |
| `GET /instruments/:instrument/applications` | office | the same, for an instrument |
| `PUT`, `DELETE APP` | own | `repertoire`, `unaccompanied`, `own_pianist`. Each save replaces all three |
| `GET APP/offers?from=&limit=` | own | the earliest auditions that could be booked. `limit` is 1 to 200, and 50 if it's left out |
| `PUT`, `DELETE APP/audition` | own | `start` books or moves it |
| `PUT APP/audition/people` | office | reseats an audition, with `panel`, and `pianist` just when there's a staff piece |
| `POST /judges/:id/cover` | office | `start` and `end` of an absence. The reply has `covered` and `uncovered` |
| `GET /rooms/:room/schedule` | office | the room's warmups and auditions, with any `pianist` or `own_pianist` |
| `GET /rooms/:room/movements` | office | judges' entrances and exits |
| `GET /judges/:id/schedule` | own | whom they hear, with `repertoire`, `unaccompanied` and any `own_pianist` |
| `GET /pianists/:id/music` | own | their staff pieces, which are new, and their auditions with just those pieces |

The last four routes take `from` and `to`, which on a music list narrow only its `auditions`. A reply
that has a `next` may have more. For offers, pass that as `from`, even if the page was empty, and for
other lists, pass it as `cursor`.

A refusal looks like `{"error": …, "message": …}`. Offers and bookings get 409 with `no_fair_panel` or
`no_pianist` if no time would do, and a booking gets `time_unavailable` if just that time won't.

An application's offers leave out the start that it has booked. Booking that start again gets 200 and
changes nothing, even if the instrument or the teachers have changed since. To have an audition planned
afresh at the same time, cancel it and book it again.

### When a former teacher comes to light

The applicant may list a teacher after booking, a judge may declare a pupil, or the office may give a
judge a name that an applicant wrote down. If the audition has yet to begin, its panel is *mended*: it
keeps its time and gets another fair panel. If none is free, the audition is canceled, and the
application says `"canceled": "former_teacher"`.

If the audition has begun, the teacher stays on its panel, and the office decides whether to cancel it.
Wherever an application is shown, `teachers_on_panel` has the ids of any such judges, in the panel's
order, or is `[]`.

### Playing alone, or with one's own pianist

`unaccompanied` has the titles of the repertoire that are played alone, and is `[]` if it's left out.
`own_pianist` names someone whom the applicant brings, and needs a piece to accompany. **It's only a
name: the service books and checks nothing for that person,** even if they're one of ours.

A *staff piece* is an accompanied piece in an application with no own pianist. An audition has one of
our pianists just when it has a staff piece. Otherwise its offers and its booking leave `pianist` out.
Saving a booked application keeps its time, rooms and panel. It releases the pianist or finds one as
needed, and gets 409 `no_pianist` if none can play then. Once the audition has begun, a change gets 409.

An instrument's `accompaniment` is kept if it's left out, and can't be changed to one that a stored
application wouldn't fit.

| `accompaniment` | Applications |
|-|-|
| `optional`, for a new instrument | may do any of the above |
| `required` | get 409 `accompaniment_required` unless a piece is accompanied, by our pianist or their own |
| `none` | have every piece saved as unaccompanied |

### A pianist's new pieces

A staff piece is *new* to a pianist who doesn't list it in `knows`, and each pianist agrees to learn at
most `max_new_pieces`. If an audition is canceled or withdrawn after its start, its new pieces are
*left over*: they stay on the music list, and go on counting against that limit. A pianist starts a new
season by listing them as known.

### When a judge is absent

A *cover* deals with each of the judge's auditions, of any instrument, that has yet to begin and overlaps
the span, which may be up to 7 days long. Warmups don't count, and neither does touching an end.

It takes the earliest audition first. The seat goes to the first listed substitute who is free, has no
part in that audition, didn't teach the applicant, and leaves the panel fair. Any auditions that are
left are tried again beside the new panels, so repeating a cover at once covers nobody more.

The reply lists `covered` and `uncovered` auditions, earliest first. An entry has `applicant`,
`instrument` and `stage`, and in `covered` it also has `substitute`. A cover changes no hours, so the
judge can still be booked until the last of these steps, which go on from the example above.

```sh
# 1. Cover for Brandt, who is ill until 11:00.
brandt=${judges[1]}
api $office POST /judges/$brandt/cover '{"start": "2040-03-01T09:00:00Z", "end": "2040-03-01T11:00:00Z"}'

# 2. Move each audition that's uncovered to a time outside that span. Ann's needs Brandt for its core.
api $office PUT $cello/audition '{"start": "2040-03-01T11:00:00Z"}'

# 3. Take the hours away. This gets 409 while the judge has an audition in them that hasn't ended.
api $office PUT /availability/$brandt '{"hours": [{"start": "2040-03-01T11:00:00Z", "end": "2040-03-01T12:00:00Z"}]}'
```

## Limits that an office will meet

Teachers' names:
- It's best to list faculty teachers by id, in `faculty_teachers`. Nobody confirms the names in `other_teachers`, and these ones miss the teacher:
  - A name that's misspelled or transliterated is missed, as "Mueller" is for "Müller".
  - So is one that both has an extra word and lacks one, such as "Sra. Rossi", "MJ Rossi" or "Rossi (cello)" for "Maria Rossi", or "王老师" for "王芳".
  - So is one whose words are run together in another order, or around a missing one, such as "RossiMaria" or "MariaRossi" for "Maria Elena Rossi".
  - So is a one-letter surname that comes with an initial, or with a title that can be a surname, such as "S. O" or "Maestro O" for "Sehun O".
- A judge whose surname is a title or one letter is barred by the given name alone. So a pupil of "Anna Schmidt" can't be heard by Anna Herr.
- A judge who is removed loses their `other_names`, so send those again if you appoint them again.

Covers and mends:
- A cover ignores what the judge plays as a pianist. It can also leave a later applicant with no fair panel.
- A substitute whom two auditions over a week apart need in common can't be replaced until one of them is moved closer or canceled.
- A mend never changes the pianist. It may cancel an audition that could be booked again, and no mail says so.

Pieces and times:
- Accents and punctuation tell titles apart, so "Faure: Elegie" and "Fauré - Élégie" are other pieces than "Fauré: Élégie".
- Open-ended hours give many empty pages of offers, so enter hours that end with the season.
- The lengths of auditions and warmups are multiples of five minutes, from 5 to 120.

NOTES.md gives the largest sizes of names, lists and the school.

## What is proved, and what is only tested

`stet prove` runs the proofs, which cover every input. `stet test --scripts` runs the tests, which cover
the cases that they try.

### Checked on every change, by checks that are proved to be enough

The server refuses any change that would break one of these rules, whichever route makes it.

1. No judge of an audition that has yet to begin is the applicant or a known teacher of theirs. A teacher is known by id, by a matching name, or by their own word. A change leaves such a judge on a panel only if that audition has begun and is just as it was.
2. Each panel is full, keeps its core, and shares enough judges with every other for its instrument.
3. An audition has one of our pianists exactly when it has a staff piece.
4. No pianist has more new pieces than they agreed to learn, counting those left over. Those are forgotten only if the pianist lists them as known or is removed.
5. No two auditions need the same person or room at the same moment. An applicant's own pianist isn't counted.
6. Whatever hasn't ended is within the hours of its judges, its pianist and its rooms.
7. Every application, booked or not, fits its instrument's `accompaniment`.

### Proved without relying on those checks

- **Booking.** The audition that's chosen keeps rules 1 to 6, and starts when it was asked to. Its warmup is still to come, and ends 5 to 15 minutes before it.
- **Mending.** A mended panel has no former teacher, is free, and keeps the core and the shared judges. A mend changes nothing but panels, unless it cancels an audition and says `former_teacher`.
- **Covering.** A cover moves and cancels nothing. It deals once with each audition that the judge would miss, and touches no other. Each stays as it was, or has a listed substitute in that judge's seat who is free, had no part in it and isn't a former teacher.
- **Saving a booked application.** Its time, rooms and panel stay as they are. It has a pianist exactly when it has a staff piece, and that pianist is free and within their limit.
- **Counting pieces.** The check of a pianist's limit counts only the staff pieces of their auditions, and those left over. An audition that goes leaves over nothing but its own staff pieces.
- **Other changes.** A change to something else, such as hours or another booking, never moves an audition, and cancels one only as `former_teacher`. A canceled audition leaves a reason, which stays until the application is booked again or withdrawn.
- **What's shown.** `teachers_on_panel` has just those of the panel who are barred. What's shown of an applicant's details, or of one application, doesn't depend on any other applicant's.

### Where the proofs stop

- Two names are proved to match just when one has all of the other's words, apart from titles and initials. Finding those words, titles and initials in any of Unicode's forms is only tested, and so is matching words that are joined or split. A teacher who is missed there is missed by the proofs and the checks too.
- The proofs are about what's stored. That it's what was sent is only tested, which includes joining spans of hours, deciding that two titles are one piece, and marking pieces as unaccompanied.
- They would allow a service that refused or canceled too much, or covered too little. That it doesn't is only tested.
- They start from an empty server, so older bookings aren't looked at again when an upgrade matches more names.
- They trust the store to return its rows, and to discard a change that fails a check. Rules 1 and 6 also assume that the clock isn't set back.

### Checked on every change, with no proof

- Only those whom a row concerns may change it, so only the applicant or the office moves an audition. A judge can only give up their own seat, which unseats no other usual judge who isn't barred.
- A cancellation gives the true reason, and an audition that has begun is fixed.
- Nobody has two parts in one audition, nothing in use is removed, and the quotas are kept.

### Only tested

The program is compared with a slow model that tries every combination, in a small school, as time
passes. That tests these things:

- The offers are just the possible times other than the booked one, and booking an offer gives exactly that audition.
- A pianist who is chosen has least to add to what they're learning, and unaccompanied pieces play no part in the choice.
- News of a teacher is never refused. Mending a panel, or finding another pianist, leaves other bookings alone, and gives up only if no panel or pianist would do.
- The checks of rules 1 to 7 refuse nothing that's fair, and never refuse a cover.
- A cover gives all its auditions their first choice of substitute if that's fair. It passes over nobody whom the office could have seated by hand, going through them in order. In a larger school, an audition may keep a substitute though a later round has made an earlier-listed one fair.

Other tests cover the rest:

- On thousands of random sets of panels, a cover leaves nobody uncovered whom the office, or the same cover again, could then give a substitute.
- A cover's reply has each audition in the right list, and in order. `teachers_on_panel` is in order too.
- Each route shows a caller only what's theirs. No reply tells another applicant of someone's teachers or application before they book, or who has booked. NOTES.md says what a booking does show.
- Canceling before the start frees the pieces, and listing a leftover piece as known forgets it.
- Reseating by the office keeps the time and the rooms.
- The reports are right, requests that race keep the rules, and bookings survive a crash.
- The built server works. test/run.py fills it with the largest rows, slow/full_size.sh does so with 10,000 auditions, and test/upgrade.py starts it on earlier builds' data.

## Upgrading

Back up data/ first, since an earlier build may refuse what a later one has written. Afterward, save
each judge again, which takes them off the panels of pupils whose written teacher only now matches.
Until then they stay seated, and other changes that concern those applicants may fail. This uses `api`
and `office` from the first example:

```sh
api $office GET /judges | jq -r '.judges[] | .id + " " + ({name} | tojson)' |
  while read -r id form; do api $office PUT /judges/$id "$form"; done
```

Early builds kept no leftover pieces, so none from then are counted. Instruments from before
`accompaniment` become `optional`, and their applications stay fully accompanied and keep their pianists.

Stored titles are compared by today's rule, which may lower a pianist's `new_pieces`, and changes no
booking. Two that have become one piece count once, though both stay in a repertoire or a list of known
pieces until it's saved again.
