// A slow model of changing an earlier fold, which knows nothing of shifts.
import ../geometry/plane { Line, point }
import ./choice { Obstacle, Outcome }
import ./folding { Folding, Move }
import ./samples { Flip, landing }

// Gives the fold at this position another crease, or none. Each crease is carried by two of its
// points: back through the turns before it as they were, and then forward through them as they are.
pub fn refold(finished: Folding, at: Int, crease: Line?) -> Outcome {
  var original = Folding(finished.bundle.crepe), work = Folding(finished.bundle.crepe)
  var old_turns = List<Flip>(), new_turns = List<Flip>()
  for position, move in finished.moves {
    old_spine = original.bundle.spine()
    original = original.after(move) catch _ { panic("this move has been made before") }
    :fold(line) = move else {
      old_turns.push(Flip { line: old_spine, is_whole: true })
      new_turns.push(Flip { line: work.bundle.spine(), is_whole: true })
      work = work.after(move) catch _ { panic("a turn is never refused") }
      continue
    }

    axis = (if position == at { crease else continue } else { line }).axis(0.0)
    ends = [-100.0, 100.0].map(along => {
      landing(new_turns, landing(old_turns.reversed(), axis.to_world(point(along, 0.0))).0).0
    })

    carried = Line.through(ends[0], ends[1]) else panic("the points are 200 mm apart")
    work = work.after(:fold(carried)) catch reason {
      return :refused(Obstacle { fold_number: original.fold_count(), reason })
    }
  }

  :made(work)
}

// Whether they're the same moves, but for rounding.
pub fn are_near(found: [Move], expected: [Move]) -> Bool {
  found.size == expected.size
    and List.filled_by(found.size, i => is_near(found[i], expected[i])).all(it => it)
}

fn is_near(found: Move, expected: Move) -> Bool {
  (:fold(a), :fold(b)) = (found, expected) else return found == expected
  a.normal.distance_to(b.normal) < 1e-9 and a.offset.is_near(b.offset, 1e-6)
}
