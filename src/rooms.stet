// The routes by which the office lists its rooms.
import error
import json { Json }
import server/http { Request, Response, Staff }
import server/verbs { Verbs }
import ./state { database, Name, Room, Slug }
import ./times { Hours }

pub fn add_routes(edit router: http.Router<Text>) {
  router.read("GET /rooms", list)

  // allow(mass-assignment): The sender sets both ends of a Span.
  router.write("PUT /rooms/:room", save)
  router.write("DELETE /rooms/:room", remove)
}

data RoomForm is Json { name: Name, hours: Hours }
data RoomView is Json { id: Text, name: Text, hours: Hours }
data RoomList is Json { rooms: List<RoomView> }

fn view(id: Str, room: Room) -> RoomView { RoomView { id, name: room.name, hours: room.hours } }

fn list(_: Staff<Text>, request: Request) -> RoomList {
  database.read(request, state => RoomList {
    rooms: state.rooms.all().to_list().map(((id, room)) => view(id, room)),
  })
}

fn save(caller: Staff<Text>, request: Request, room: Slug, form: RoomForm) -> Response {
  saved = Room { name: form.name, hours: times.joined(form.hours) }
  database.write(request, caller, (state, _) => {
    state.rooms.put(room, saved)
    http.json_of(200, view(room, saved))
  })
}

fn remove(caller: Staff<Text>, request: Request, room: Str) -> Response {
  database.write(request, caller, (state, _) => {
    if not state.rooms.has(room) { fail error.not_found() }
    state.rooms.remove(room)
    http.empty(204)
  })
}
