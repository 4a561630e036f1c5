// The routes by which the office says how each instrument is auditioned.
import error
import format
import json { Json }
import server/http { Request, Response, SignedIn, Staff }
import server/verbs { Verbs }
import ./music { Accompaniment }
import ./panels { Bench }
import ./state { database, Instrument, Name, RoomIds, Slug }
import ./times { Minutes }

pub fn add_routes(edit router: http.Router<Text>) {
  router.read("GET /instruments", list)

  // allow(mass-assignment): The office sets every field of a Bench.
  router.write("PUT /instruments/:instrument", save)
  router.write("DELETE /instruments/:instrument", remove)
}

// An `accompaniment` that isn't sent is kept.
data InstrumentForm is Json {
  name: Name,
  panel: Bench,
  audition_minutes: Minutes,
  warmup_minutes: Minutes,
  audition_rooms: RoomIds,
  warmup_rooms: RoomIds,
  accompaniment: Accompaniment? = none,
}

data InstrumentView is Json { id: Text, form: format.Flat<InstrumentForm> }
data InstrumentList is Json { instruments: List<InstrumentView> }

fn view(id: Str, instrument: Instrument) -> InstrumentView {
  Instrument {
    name,
    bench,
    audition_minutes,
    warmup_minutes,
    audition_rooms,
    warmup_rooms,
    accompaniment,
  } = instrument

  form = InstrumentForm {
    name,
    panel: bench,
    audition_minutes,
    warmup_minutes,
    audition_rooms,
    warmup_rooms,
    accompaniment,
  }

  InstrumentView { id, form: format.Flat(form) }
}

fn list(_: SignedIn<Text>, request: Request) -> InstrumentList {
  database.read(request, state => {
    InstrumentList {
      instruments: state.instruments.all().to_list().map(((id, each)) => view(id, each)),
    }
  })
}

fn save(caller: Staff<Text>, request: Request, instrument: Slug, form: InstrumentForm) -> Response {
  InstrumentForm {
    name,
    panel,
    audition_minutes,
    warmup_minutes,
    audition_rooms,
    warmup_rooms,
    accompaniment,
  } = form

  database.write(request, caller, (state, _) => {
    saved = Instrument {
      name,
      bench: panel,
      audition_minutes,
      warmup_minutes,
      audition_rooms,
      warmup_rooms,
      accompaniment: accompaniment
        else state.instruments.get(instrument)?.accompaniment
        else :optional,
    }

    state.instruments.put(instrument, saved)
    http.json_of(200, view(instrument, saved))
  })
}

fn remove(caller: Staff<Text>, request: Request, instrument: Str) -> Response {
  database.write(request, caller, (state, _) => {
    if not state.instruments.has(instrument) { fail error.not_found() }
    state.instruments.remove(instrument)
    http.empty(204)
  })
}
