// Which pianists can take on an applicant's pieces. Pieces are named by their keys.

// `assigned` has the staff pieces of every audition that the pianist accompanies, even one being
// moved, and the leftovers of auditions that are gone.
pub data Workload {
  pianist: Text,
  knows: Frozen<Set<Text>>,
  assigned: Set<Text>,
  max_new_pieces: Int,
}

fn Workload.can_take(self, repertoire: Set<Text>) -> Bool {
  claim result == stays_in_limit(self, repertoire)

  claim if result { is_never_overworked(self, repertoire) }

  new_pieces = @assigned.union(repertoire).difference(@knows)
  prove every pieces: List<Text> {
    if are_all_to_learn(self, repertoire, pieces) { pieces.size <= new_pieces.size }
  } by {
    pigeonhole(pieces, piece => piece, new_pieces.keys())
  }

  new_pieces.size <= @max_new_pieces
}

// However the pianist lists what they'd have to learn, it's no more than they agreed to.
pub spec fn is_never_overworked(workload: Workload, repertoire: Set<Text>) -> Bool {
  every pieces: List<Text> {
    if are_all_to_learn(workload, repertoire, pieces) { pieces.size <= workload.max_new_pieces }
  }
}

spec fn are_all_to_learn(workload: Workload, repertoire: Set<Text>, pieces: [Text]) -> Bool {
  pieces.all_distinct(piece => piece) and every piece in pieces {
    (workload.assigned.has(piece) or repertoire.has(piece)) and not workload.knows.has(piece)
  }
}

// A piece counts once however many applicants play it, and not at all if the pianist knows it.
pub spec fn stays_in_limit(workload: Workload, repertoire: Set<Text>) -> Bool {
  workload.assigned.union(repertoire).difference(workload.knows).size <= workload.max_new_pieces
}

// Returns the pianists who could accompany this repertoire. Those who'd have least to add to what
// they're learning come first, and then those who already know the most of it.
pub fn willing_pianists(workloads: [Workload], repertoire: Set<Text>) -> List<Text> {
  claim every pianist in result {
    any workload in workloads {
      workload.pianist == pianist
        and stays_in_limit(workload, repertoire)
        and is_never_overworked(workload, repertoire)
    }
  }

  claim every workload in workloads {
    if stays_in_limit(workload, repertoire) { result.has(workload.pianist) }
  }

  var willing = List<Size>()
  for at, workload in workloads {
    invariant every i in willing {
      i < at
        and stays_in_limit(workloads[i], repertoire)
        and is_never_overworked(workloads[i], repertoire)
    }

    invariant every i in 0..at {
      if stays_in_limit(workloads[i], repertoire) { willing.has(i) }
    }

    if workload.can_take(repertoire) { willing.push(at) }
  }

  willing.sorted_by(at => workloads[at].effort(repertoire)).map(at => copy workloads[at].pianist)
}

fn Workload.effort(self, repertoire: Set<Text>) -> (Int, Int) {
  unknown = repertoire.difference(@knows)
  (unknown.difference(@assigned).size, unknown.size)
}
