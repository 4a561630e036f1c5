// The rules on what may become of a confirmed audition. owner_rules.stet says who may do it.
import server/saved_state { Tx }
import ./state { Key, Pianist, State }

pub fn guard(before: State, after: State, edit tx: Tx) {
  kept_times = tx.keeps_rule("no other change moves a confirmed time", keeps_times(before, after))
  proved require kept_times

  kept_auditions = tx.keeps_rule(
    "saving an application keeps its time, rooms and panel",
    saves_in_place(before, after),
  )
  proved require kept_auditions

  left_reasons =
    tx.keeps_rule("an audition that goes leaves its reason", leaves_reasons(before, after))
  proved require left_reasons
}

// A time or a room changes only by a move, and an audition goes only by a cancellation or a
// withdrawal. Each of those is a change that does nothing else, unless a teacher came to light.
fn keeps_times(before: State, after: State) -> Bool {
  after.applications.all_changes(before.applications, (key, earlier, later) => {
    booked = earlier?.audition else return true
    is_kept = later?.audition is some(audition)
      and audition.warmup == booked.warmup
      and audition.stage == booked.stage
    is_kept
      or later?.canceled == :former_teacher
      or ((later is none or later?.repertoire == earlier?.repertoire)
        and edits_only(before, after, key))
  })
}

fn edits_only(before: State, after: State, key: Key) -> Bool {
  // A new table won't compile until it's listed here.
  State { rooms, judges, pianists, availability, instruments, applicants, applications } = after
  rooms.all_changes(before.rooms, (_, _, _) => false)
    and judges.all_changes(before.judges, (_, _, _) => false)
    and pianists.all_changes(before.pianists, (id, earlier, later) => {
      // An audition that goes may leave its pieces with its pianist.
      before.audition_of(key)?.pianist == id
        and after.audition_of(key) is none
        and earlier is some(earlier_row)
        and later is some(later_row)
        and later_row == Pianist { ..earlier_row, leftovers: later_row.leftovers }
    })
    and availability.all_changes(before.availability, (_, _, _) => false)
    and instruments.all_changes(before.instruments, (_, _, _) => false)
    and applicants.all_changes(before.applicants, (_, _, _) => false)
    and applications.all_changes(before.applications, (other, _, _) => other == key)
}

// A new program may change an audition's pianist, and nothing else about it.
fn saves_in_place(before: State, after: State) -> Bool {
  after.applications.all_changes(before.applications, (_, earlier, later) => {
    (some(earlier_row), some(later_row)) = (earlier, later) else return true
    booked = earlier_row.audition else return true
    later_row.has_same_program(earlier_row)
      or (later_row.audition is some(audition)
        and audition.warmup == booked.warmup
        and audition.stage == booked.stage
        and audition.panel == booked.panel)
  })
}

// The reason stays until there's another booking, or the application is withdrawn.
fn leaves_reasons(before: State, after: State) -> Bool {
  after.applications.all_changes(before.applications, (_, earlier, later) => {
    if later is none or later?.audition is not none { return true }
    if earlier?.audition is none {
      later?.canceled == earlier?.canceled
    } else {
      later?.canceled is not none
    }
  })
}
