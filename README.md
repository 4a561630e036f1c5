# Audition panels and accompanists

An HTTP service that books conservatory auditions. Each gets a warmup room, a pianist who knows or
will learn the pieces if it needs one, and a panel with none of the applicant's former teachers, which
keeps enough judges in common with the other panels for a fair comparison. NOTES.md has the finer rules.

## Running it

    stet build
    OFFICE_NAME=office OFFICE_PASSWORD='a long secret phrase' tmp/main

It listens on 127.0.0.1:8080 and keeps its data in data/. `HOST`, `PORT` and `DATA` change those.
The two `OFFICE_` settings create the office's account, the first time that they're given.

This sets up a small school and books one audition, using curl and jq:

```sh
api() { curl -sS -X "$2" "127.0.0.1:8080$3" -H "Authorization: Bearer $1" ${4:+-H Content-Type:application/json -d "$4"}; echo; }
join() { curl -sS 127.0.0.1:8080/join -d "name=$1&password=a long password" | jq -r '.id + " " + .token'; }
office=$(curl -sS 127.0.0.1:8080/login -d 'name=office&password=a long secret phrase' | jq -r .token)
hours='"hours": [{"start": "2040-03-01T09:00:00Z", "end": "2040-03-01T12:00:00Z"}]'

# The office lists its rooms, and appoints people who have signed up.
for room in hall studio; do api $office PUT /rooms/$room '{"name": "'$room'", '"$hours"'}'; done
judges=()
for name in Adler Brandt Costa Xu; do
  read id token < <(join $name); judges+=($id)
  api $office PUT /judges/$id '{"name": "'$name'"}'
  api $token PUT /availability/$id "{$hours}"
done
read pat token < <(join pat)
api $office PUT /pianists/$pat '{"name": "Pat"}'
api $token PUT /availability/$pat "{$hours}"
api $token PUT /pianists/$pat/repertoire '{"knows": ["Fauré: Élégie"], "max_new_pieces": 2}'
api $office PUT /instruments/cello '{
  "name": "Cello", "audition_minutes": 20, "warmup_minutes": 15,
  "audition_rooms": ["hall"], "warmup_rooms": ["studio"],
  "panel": {"usual": ["'${judges[0]}'", "'${judges[1]}'", "'${judges[2]}'"],
            "substitutes": ["'${judges[3]}'"], "min_core": 2, "min_shared": 2}}'

# Adler taught Ann, so Xu takes that seat.
read ann token < <(join ann); cello=/applicants/$ann/applications/cello
api $token PUT /applicants/$ann '{"name": "Ann", "faculty_teachers": ["'${judges[0]}'"], "other_teachers": []}'
api $token PUT $cello '{"repertoire": ["Fauré: Élégie", "Popper: Tarantella"]}'
api $token GET "$cello/offers?limit=2"
api $token PUT $cello/audition '{"start": "2040-03-01T10:00:00Z"}'

for report in rooms/hall/schedule rooms/hall/movements pianists/$pat/music; do api $office GET /$report; done
```

### Upgrading

Back up data/ first, since an earlier build may refuse what a later one has written. Afterward, save
each judge again, which takes them off the panels of pupils whose written teacher only now matches.
Until then they stay seated, and other changes that concern those applicants may fail.

```sh
api $office GET /judges | jq -r '.judges[] | .id + " " + ({name} | tojson)' |
  while read -r id form; do api $office PUT /judges/$id "$form"; done
```

Earlier builds kept no record of an audition that was canceled or withdrawn after its start, so the
pieces of those aren't counted. Instruments from before `accompaniment` become `optional`, and their
applications stay fully accompanied and keep their pianists. Stored titles are compared by today's rule,
which may lower a pianist's `new_pieces`, and changes no booking.

## Routes

Bodies are JSON, and times are RFC 3339. People are named by the `id` that signing up returns. *Own*
means that person or the office, and anyone else gets 404. `APP` stands for
`/applicants/:id/applications/:instrument`.

| Route | Who | What |
|-|-|-|
| `POST /join`, `/login`, `/logout` | anyone | `name` and `password` give an `id` and a bearer `token` |
| `GET /members`, `/rooms`, `/pianists` | office | lists |
| `GET /judges`, `/instruments` | signed in | lists |
| `PUT`, `DELETE /rooms/:room` | office | `name`, `hours` |
| `PUT`, `DELETE /judges/:id` | office | `name`, and `other_names`, which are kept if they're left out. The reply has both |
| `PUT`, `DELETE /pianists/:id` | office | `name` |
| `PUT`, `DELETE /instruments/:instrument` | office | as above, and `accompaniment` |
| `GET`, `PUT /availability/:id` | own | `hours`, which replace the earlier ones |
| `GET /pianists/:id` | own | what they know and agreed to |
| `PUT /pianists/:id/repertoire` | that pianist | `knows`, `max_new_pieces` |
| `GET`, `PUT /applicants/:id` | own | `name`, `faculty_teachers` (ids), `other_teachers` (names). The reply has `barred_judges` |
| `PUT`, `DELETE /judges/:id/pupils/:applicant` | own | a judge declares a former pupil |
| `GET /applicants/:id/applications` | own | each with its `audition`, or why it was `canceled`, and `teachers_on_panel` |
| `GET /instruments/:instrument/applications` | office | the same, for an instrument |
| `PUT`, `DELETE APP` | own | `repertoire`, `unaccompanied`, `own_pianist`. Each save replaces all three |
| `GET APP/offers?from=&limit=` | own | the earliest auditions that could be booked |
| `PUT`, `DELETE APP/audition` | own | `start` books or moves it |
| `PUT APP/audition/people` | office | `panel`, and `pianist` just when there's a staff piece |
| `POST /judges/:id/cover` | office | `start` and `end` of an absence. The reply has `covered` and `uncovered` |
| `GET /rooms/:room/schedule` | office | the room's warmups and auditions, with any `pianist` or `own_pianist` |
| `GET /rooms/:room/movements` | office | judges' entrances and exits |
| `GET /judges/:id/schedule` | own | whom they hear, with `repertoire`, `unaccompanied` and any `own_pianist` |
| `GET /pianists/:id/music` | own | their staff pieces, which are new, and their auditions with just those pieces |

The last four take `from` and `to`. A reply with a `next` may have more: pass that as `from` for
offers, even if the page was empty, and otherwise as `cursor`. A refusal is
`{"error": …, "message": …}`. Offers and bookings get 409 with `no_fair_panel` or `no_pianist` if no
time would do, and a booking gets `time_unavailable` if just that time won't.

An application's offers leave out the start that it has booked. Booking that start again gets 200 and
changes nothing, even if the instrument or the teachers have changed since. To be planned afresh at the
same time, an audition is canceled and booked again.

Wherever an application is shown, `teachers_on_panel` has the ids of the judges on its panel who are
now barred for that applicant, in the panel's order, or is `[]`. A teacher who comes to light once an
audition has begun stays on that panel, and the office decides whether to cancel it.

If an audition is canceled or withdrawn after its start, its new pieces stay on the pianist's music
list and count against their limit. A pianist starts a new season by listing them as known.

### Playing alone, or with one's own pianist

`unaccompanied` has the titles of the repertoire that are played alone, and is `[]` if it's left out.
`own_pianist` names someone whom the applicant brings, and needs a piece to accompany. **It's only a
name: the service books and checks nothing for that person,** even if they're one of ours.

A *staff piece* is an accompanied piece in an application with no own pianist. An audition has one of
our pianists just when it has a staff piece. Otherwise its offers and its booking leave `pianist` out.
Saving a booked application keeps its time, rooms and panel. It releases the pianist or finds one as
needed, and gets 409 `no_pianist` if none can play then. Once the audition has begun, a change gets 409.

An instrument's `accompaniment` is kept if it's left out, and can't be changed to one that a stored
application wouldn't fit.

| `accompaniment` | Applications |
|-|-|
| `optional`, for a new instrument | may do any of the above |
| `required` | get 409 `accompaniment_required` unless a piece is accompanied, by our pianist or their own |
| `none` | have every piece saved as unaccompanied |

### When a judge is absent

A cover deals with each of the judge's auditions, of any instrument, that has yet to begin and overlaps
the span, which may be up to 7 days long. Warmups don't count, and neither does touching an end.
Earliest first, the seat goes to the first listed substitute who is free and has no part in that
audition, didn't teach the applicant, and leaves the panel with its core and enough judges in common
with the others. Any that are left are tried again beside the new panels. One stays as it is only if no
substitute suits the panels as the cover leaves them, and repeating a cover at once covers nobody more.

`covered` and `uncovered` are earliest first. An entry has `applicant`, `instrument` and `stage`, and
in `covered` also `substitute`. No hours change, so the judge can still be booked until the last step.

```sh
# 1. Cover for Brandt, who is ill until 11:00.
brandt=${judges[1]}
api $office POST /judges/$brandt/cover '{"start": "2040-03-01T09:00:00Z", "end": "2040-03-01T11:00:00Z"}'

# 2. Move each audition that's uncovered to a time outside that span. Ann's needs Brandt for its core.
api $office PUT $cello/audition '{"start": "2040-03-01T11:00:00Z"}'

# 3. Take the hours away. This gets 409 while the judge has an audition in them that hasn't ended.
api $office PUT /availability/$brandt '{"hours": [{"start": "2040-03-01T11:00:00Z", "end": "2040-03-01T12:00:00Z"}]}'
```

## Two limits

- **List faculty teachers by id,** in `faculty_teachers`. Nobody confirms the names in `other_teachers`, and a teacher is missed if the name is misspelled, transliterated ("Mueller" for "Müller"), or both has an extra word and lacks one ("Sra. Rossi", "MJ Rossi" or "Rossi (cello)" for "Maria Rossi", and "王老师" for "王芳"). So is a name whose words are run together in another order, or around a missing one ("RossiMaria" or "MariaRossi" for "Maria Elena Rossi"), and a one-letter surname that comes with an initial or with a title that can be a surname ("S. O" or "Maestro O" for "Sehun O").
- **The lengths of auditions and warmups are multiples of five minutes,** from 5 to 120.

## How sure it is

**Checked on every change, and the checks are proved to be enough.** A change that would break one of
these six rules is refused. So they hold for all stored auditions, whether a change books one, gives it
other people, or alters teachers, names, pieces, limits, hours or an instrument.
- No judge of an audition that has yet to begin is the applicant, a teacher whom they listed by id or by a matching name, or one who declared them a pupil, provided that the clock isn't set back. A change leaves such a judge on a panel only if that audition has begun and is just as it was.
- Each panel is full, keeps the required core, and shares the required number of judges with every other for its instrument.
- An audition has one of our pianists exactly when it has a staff piece.
- No pianist has more distinct new staff pieces than they agreed to learn. That counts those of auditions that began and were then canceled or withdrawn, which no change forgets unless the pianist lists them as known or is removed.
- No two auditions need the same person or room at the same moment. An applicant's own pianist isn't counted.
- Whatever hasn't ended is within the hours of its judges, its pianist and its rooms, provided that the clock isn't set back.

The same goes for every application, booked or not, fitting its instrument's `accompaniment`.

**Proved, without relying on those checks:**
- The audition that's chosen at booking keeps those six rules, starts when it was asked to, and has a warmup that's still to come and ends 5 to 15 minutes before it. That gap is also checked whenever an audition is made.
- When a former teacher comes to light before an audition, its panel is mended. The new one has no former teacher, is free, and keeps the core and the shared judges. Mending changes nothing but panels, unless it cancels an audition and says `former_teacher`.
- A cover moves and cancels nothing, and changes nobody in an audition but the absent judge. It deals once with each of that judge's auditions that overlaps the span and has yet to begin, and touches no other. Each stays as it was, or has a listed substitute in the judge's place who is free, had no part in it and isn't a former teacher. Sorting those into the reply's two lists, and their order, are only tested.
- When a booked application is saved, it has a pianist exactly when it has a staff piece, and that pianist is free and within their limit. Finding or releasing them changes no audition's time, rooms or panel, and no route changes those along with an application's pieces or own pianist.
- The check of a pianist's limit counts only the staff pieces of their auditions, and those on record from ones that were canceled or withdrawn. Canceling or withdrawing adds only that audition's staff pieces to the record. That the search for an applicant's pianist ignores that applicant's unaccompanied pieces is only tested.
- A change to something else, such as pieces, hours or another booking, never moves a booked audition, and cancels one only as `former_teacher`. A canceled audition leaves a reason, which stays until the application is booked again or withdrawn.
- `teachers_on_panel` has just those of the panel who are barred. Their order is only tested.
- What's shown of an applicant's details, or of one application, doesn't depend on any other applicant's. Who may see them, and which applications a list has, are only tested.

**Where the proofs stop:**
- Two names are proved to match just when one has all of the other's words, apart from titles and initials. Finding the words in any of Unicode's forms, the titles and the initials, and matching words that are joined or split, are only tested. A teacher who is missed there is missed by the proofs and the checks too, and Two limits says which are.
- They're about what's stored. That it's what was sent is only tested, which includes joining spans of hours, deciding that two titles are one piece, and marking pieces as unaccompanied.
- They'd allow a service that refused or canceled too much, or covered too little. That it doesn't is only tested.
- They start from an empty server, and trust the store to return its rows and to discard a change that fails a check. Older bookings aren't looked at again when an upgrade matches more names (see Upgrading).

**Only checked at run time,** on every change: who may change each row (so only the applicant or the
office moves an audition, and a judge only gives up their seat, which may change the
substitutes but unseats no usual judge who isn't barred), that a cancellation's reason is the
true one, that an audition which has begun is fixed, that nobody has two parts in one audition, that
nothing in use is removed, and the quotas.

**Only tested:**
- Against a model that tries every combination, as time passes: news of a teacher is never refused, the offers are just the possible times other than the booked one, booking an offer gives exactly that audition, a pianist who is chosen has least to add, mending a panel or finding another pianist leaves other bookings alone and gives up only if no panel or pianist would do, and the checks of the rules above refuse nothing that's fair.
- Against the same model: the checks never refuse a cover, its auditions all get their first choice of substitute if that's fair, and it passes over nobody whom the office could have seated by hand, going through them in order. That school is small. With more substitutes, an audition may keep one though a second try at another has since made an earlier-listed one fair.
- On thousands of random sets of panels: a cover leaves nobody uncovered whom the office, or the same cover again, could then give a substitute.
- That each route shows a caller only what's theirs, and that no reply tells another applicant of someone's teachers or application before they book, or who has booked. NOTES.md says what a booking does show.
- That canceling before the start frees the pieces, and that listing a piece as known forgets it.
- That reseating by the office keeps the time and the rooms.
- The reports, races, and surviving crashes. test/run.py runs the built server, slow/full_size.sh does so with 10,000 auditions, and test/upgrade.py starts it on earlier builds' data.
