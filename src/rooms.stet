// The routes by which the office lists its rooms.
import json { Json }
import server/http { Request, Response, Staff }
import server/verbs { Verbs }
import ./state { database, Name, Room, Slug }

pub fn add_routes(edit router: http.Router<Text>) {
  router.read("GET /rooms", list)
  router.write("PUT /rooms/:room", save)
}

data RoomForm is Json { name: Name }
data RoomView is Json { id: Text, name: Text }
data RoomList is Json { rooms: List<RoomView> }

fn list(_: Staff<Text>, request: Request) -> RoomList {
  database.read(request, state => {
    RoomList {
      rooms: state.rooms.all().to_list().map(((id, room)) => RoomView { id, name: room.name }),
    }
  })
}

fn save(caller: Staff<Text>, request: Request, room: Slug, form: RoomForm) -> Response {
  database.write(request, caller, (state, _) => {
    state.rooms.put(room, Room { name: form.name })
    http.json_of(200, RoomView { id: room, name: form.name })
  })
}
