import server/scenarios { kill, start }
import ./scenes { log_in, room_form, sign_up, span, with_server }

test "only the office adds a room, and it outlasts a kill" with scenarios {
  with_server(() => {
    (office, form) = (log_in("office"), room_form("09:00", "12:00"))
    expect sign_up("ann").client.put("/rooms/hall", form).status() == 403
    expect office.put("/rooms/hall", form.replace("Room", " ")).status() == 400
    expect office.put("/rooms/hall", room_form("09:00", "09:00")).status() == 400
    expect office.put("/rooms/hall", form).status() == 200

    kill()
    start([])
    rooms = office.get("/rooms")
    expect rooms.int_at("rooms.size") == 1 and rooms.text_at("rooms.0.id") == "hall"
    expect rooms.json_at("rooms.0.hours") == "[{span("09:00", "12:00")}]"
  })
}

test "a school with 200 rooms can save one again, but has to remove one to add another"
    with scenarios {
  with_server(() => {
    (office, form) = (log_in("office"), room_form("09:00", "12:00"))
    for number in 0..200 {
      expect office.put("/rooms/room-{number}", form).status() == 200
    }

    expect office.put("/rooms/attic", form).status() == 409
    expect office.put("/rooms/room-0", room_form("10:00", "12:00")).status() == 200
    expect office.delete("/rooms/room-0").status() == 204
    expect office.put("/rooms/attic", form).status() == 200
  })
}
