// Helpers that read the server's replies in a scene.
import server/scenarios { Reply }

// Returns a line for each item of the list at `path`, with the values of its `fields`. A time is
// cut down to its time of day, such as "09:30".
pub fn lines(reply: Reply, path: Str, fields: [Str], separator: Str = " ") -> List<Text> {
  List.filled_by(reply.int_at("{path}.size"), i => {
    fields.map(field => shortened(reply.text_at("{path}.{i}.{field}"))).join(separator)
  })
}

fn shortened(value: Str) -> Text {
  if value.ends_with(":00.000Z") { value[11..16] } else { value }
}

pub fn is_refused(reply: Reply, code: Str) -> Bool {
  reply.status() == 409 and reply.text_at("error") == code
}
