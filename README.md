# Audition panels and accompanists

An HTTP service that books conservatory auditions. Each gets a warmup room, a pianist who knows or
will learn the pieces, and a panel with none of the applicant's former teachers, which keeps enough
judges in common with the other panels for a fair comparison. NOTES.md has the finer rules.

## Running it

    stet build
    OFFICE_NAME=office OFFICE_PASSWORD='a long secret phrase' tmp/main

It listens on 127.0.0.1:8080 and keeps its data in data/. `HOST`, `PORT` and `DATA` change those.
The two `OFFICE_` settings create the office's account, the first time that they're given.

This sets up a small school and books one audition, using curl and jq:

```sh
api() { curl -sS -X "$2" "127.0.0.1:8080$3" -H "Authorization: Bearer $1" ${4:+-H Content-Type:application/json -d "$4"}; echo; }
join() { curl -sS 127.0.0.1:8080/join -d "name=$1&password=a long password" | jq -r '.id + " " + .token'; }
office=$(curl -sS 127.0.0.1:8080/login -d 'name=office&password=a long secret phrase' | jq -r .token)
hours='"hours": [{"start": "2040-03-01T09:00:00Z", "end": "2040-03-01T12:00:00Z"}]'

# The office lists its rooms, and appoints people who have signed up.
for room in hall studio; do api $office PUT /rooms/$room '{"name": "'$room'", '"$hours"'}'; done
judges=()
for name in Adler Brandt Costa Xu; do
  read id token < <(join $name); judges+=($id)
  api $office PUT /judges/$id '{"name": "'$name'"}'
  api $token PUT /availability/$id "{$hours}"
done
read pat token < <(join pat)
api $office PUT /pianists/$pat '{"name": "Pat"}'
api $token PUT /availability/$pat "{$hours}"
api $token PUT /pianists/$pat/repertoire '{"knows": ["Fauré: Élégie"], "max_new_pieces": 2}'
api $office PUT /instruments/cello '{
  "name": "Cello", "audition_minutes": 20, "warmup_minutes": 15,
  "audition_rooms": ["hall"], "warmup_rooms": ["studio"],
  "panel": {"usual": ["'${judges[0]}'", "'${judges[1]}'", "'${judges[2]}'"],
            "substitutes": ["'${judges[3]}'"], "min_core": 2, "min_shared": 2}}'

# Adler taught Ann, so Xu takes that seat.
read ann token < <(join ann); cello=/applicants/$ann/applications/cello
api $token PUT /applicants/$ann '{"name": "Ann", "faculty_teachers": ["'${judges[0]}'"], "other_teachers": []}'
api $token PUT $cello '{"repertoire": ["Fauré: Élégie", "Popper: Tarantella"]}'
api $token GET "$cello/offers?limit=2"
api $token PUT $cello/audition '{"start": "2040-03-01T10:00:00Z"}'

for report in rooms/hall/schedule rooms/hall/movements pianists/$pat/music; do api $office GET /$report; done
```

## Routes

Bodies are JSON, and times are RFC 3339. People are named by the `id` that signing up returns. *Own*
means that person or the office, and anyone else gets 404. `APP` stands for
`/applicants/:id/applications/:instrument`.

| Route | Who | What |
|-|-|-|
| `POST /join`, `/login`, `/logout` | anyone | `name` and `password` give an `id` and a bearer `token` |
| `GET /members`, `/rooms`, `/pianists` | office | lists |
| `GET /judges`, `/instruments` | signed in | lists |
| `PUT`, `DELETE /rooms/:room` | office | `name`, `hours` |
| `PUT`, `DELETE /judges/:id` | office | `name`, and optionally `other_names` |
| `PUT`, `DELETE /pianists/:id` | office | `name` |
| `PUT`, `DELETE /instruments/:instrument` | office | as above |
| `GET`, `PUT /availability/:id` | own | `hours`, which replace the earlier ones |
| `GET /pianists/:id` | own | what they know and agreed to |
| `PUT /pianists/:id/repertoire` | that pianist | `knows`, `max_new_pieces` |
| `GET`, `PUT /applicants/:id` | own | `name`, `faculty_teachers` (ids), `other_teachers` (names). The reply has `barred_judges` |
| `PUT`, `DELETE /judges/:id/pupils/:applicant` | own | a judge declares a former pupil |
| `GET /applicants/:id/applications` | own | each with its `audition`, or why it was `canceled` |
| `GET /instruments/:instrument/applications` | office | the same, for an instrument |
| `PUT`, `DELETE APP` | own | `repertoire` |
| `GET APP/offers?from=&limit=` | own | the earliest auditions that could be booked |
| `PUT`, `DELETE APP/audition` | own | `start` books or moves it |
| `PUT APP/audition/people` | office | `panel`, `pianist` |
| `GET /rooms/:room/schedule` | office | the room's warmups and auditions |
| `GET /rooms/:room/movements` | office | judges' entrances and exits |
| `GET /judges/:id/schedule` | own | whom they hear, and what's played |
| `GET /pianists/:id/music` | own | their pieces, which are new, and their auditions |

The last four take `from` and `to`. A reply with a `next` may have more: pass that as `from` for
offers, even if the page was empty, and otherwise as `cursor`. A refusal is
`{"error": …, "message": …}`. Offers and bookings get 409 with `no_fair_panel` or `no_pianist` if no
time would do, and a booking gets `time_unavailable` if just that time won't.

## How sure it is

**Proved,** of the audition that the service chooses when someone books, whatever is stored:
- No judge is the applicant, or a teacher whom the applicant listed by id, or one who declared them a pupil.
- The panel keeps the required core, and shares the required number of judges with every other stored audition for the instrument.
- The pianist's distinct new pieces, over this and all their other auditions, are no more than they agreed to learn.
- Warmup ends 5 to 15 minutes before the audition, and doesn't start in the past.
- The judges, the pianist and the rooms are free in the diaries that were gathered for it. Gathering those is only tested.

The proofs trust the store to return the rows that it holds.

**Checked at run time,** on every change from any route, before it's saved: the same rules about panels, pianists and
the warmup's gap, that nobody sits twice on a panel, that nothing is booked twice or outside its hours, and who may change each row.
That's what covers later changes to teachers, pieces, hours and panels.

**Only tested:** that no possible time is left out of the offers (against a model that tries every
combination), matching teachers by their written names and pieces by their titles, mending a booking,
the reports, keeping applicants' data apart, races, and surviving crashes. test/run.py runs the built
server, and slow/full_size.sh does so with 10,000 auditions.
