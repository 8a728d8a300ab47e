// Ticking the trees to cut, starring the crop trees, saying why, and reading a plan back.
import calls { Edit }
import server/backend { User }
import server/private_rows { Private }
import ../share/tree { TreeNumber }
import ./access { Viewer }
import ./account
import ./state { State }

pub type Note = state.Note

pub data Plan {
  author: Text,
  cut: Set<Int>,
  starred: Set<Int>,
  notes: Map<Int, Note>,
  is_finished: Bool,
}

fn shown(db: State, viewer: Viewer, author_id: Str) -> Plan {
  state.Plan { cut, starred, notes, is_finished } = access.plan(db, viewer, author_id)
  Plan { author: account.name_of(db, author_id), cut, starred, notes, is_finished }
}

spec fn Plan.is_copy_of(self, saved: state.Plan?) -> Bool {
  saved is some(plan)
    and identical(@cut, plan.cut)
    and identical(@starred, plan.starred)
    and identical(@notes, plan.notes)
    and @is_finished == plan.is_finished
}

export query mine(user: User, db: State, id: Text) -> Plan {
  claim succeeds == (db.is_part_of(id, user.id) and db.saved_plan(id, user.id) is not none)
  claim if succeeds { result.is_copy_of(db.saved_plan(id, user.id)) }

  shown(db, access.viewer(db, user, id, :see), user.id)
}

export query foresters(user: User, db: State, id: Text) -> Plan {
  spec saved = db.saved_plan(id, db.exercises.row(id)?.forester_id else "")
  spec may_read =
    db.is_forester_of(id, user.id) or (db.is_part_of(id, user.id) and db.stage_of(id) == :closed)
  claim succeeds == (may_read and saved is not none)
  claim if succeeds { result.is_copy_of(saved) }

  viewer = access.viewer(db, user, id, :see)
  shown(db, viewer, viewer.exercise.forester_id)
}

export query by_author(user: User, db: State, id: Text, author_id: Text) -> Plan {
  spec is_revealed = db.is_forester_of(id, author_id) and db.stage_of(id) == :closed
  spec may_read = db.is_forester_of(id, user.id)
    or (db.is_part_of(id, user.id) and (author_id == user.id or is_revealed))
  claim succeeds == (may_read and db.saved_plan(id, author_id) is not none)
  claim if succeeds { result.is_copy_of(db.saved_plan(id, author_id)) }

  shown(db, access.viewer(db, user, id, :see), author_id)
}

spec fn may_mark(db: State, id: Text, user_id: Text) -> Bool {
  db.saved_plan(id, user_id) is not none and db.stage_of(id) is some(:draft | :open)
}

// Whether the plans are alike apart from whether that tree is cut or starred.
spec fn differ_only_at(before: state.Plan, after: state.Plan, number: Int) -> Bool {
  identical(after, state.Plan { ..before, cut: after.cut, starred: after.starred })
    and every other: Int {
      other == number
        or (after.cut.has(other) == before.cut.has(other)
          and after.starred.has(other) == before.starred.has(other))
    }
}

// This takes one tree and not a whole plan, so that ticks from two devices don't undo each other.
// Cut or kept, the tree is left with no star, so this is also how one is unstarred.
export mutation set_cut(user: User, edit db: State, id: Text, number: TreeNumber, is_cut: Bool) {
  claim succeeds == (may_mark(old db, id, user.id) and (old db).trees.row((id, number)) is not none)

  // That tree is now cut or kept, as was asked, with no star, and the rest of the plan is as it
  // was.
  claim if succeeds {
    (old db).saved_plan(id, user.id) is some(before)
      and db.saved_plan(id, user.id) is some(after)
      and after.cut.has(number) == is_cut
      and not after.starred.has(number)
      and differ_only_at(before, after, number)
  }

  viewer = access.viewer(db, user, id, :mark)
  _ = access.tree(db, viewer, number)
  change_own(edit db, viewer, plan => {
    plan.starred.swap_remove(number)
    if is_cut { plan.cut.add(number) } else { plan.cut.swap_remove(number) }
  })
}

export mutation star(user: User, edit db: State, id: Text, number: TreeNumber) {
  claim succeeds == (may_mark(old db, id, user.id) and (old db).trees.row((id, number)) is not none)

  // That tree is now starred and kept, and the rest of the plan is as it was.
  claim if succeeds {
    (old db).saved_plan(id, user.id) is some(before)
      and db.saved_plan(id, user.id) is some(after)
      and after.starred.has(number)
      and not after.cut.has(number)
      and differ_only_at(before, after, number)
  }

  viewer = access.viewer(db, user, id, :mark)
  _ = access.tree(db, viewer, number)
  change_own(edit db, viewer, plan => {
    plan.cut.swap_remove(number)
    plan.starred.add(number)
  })
}

// Each tick saves its whole plan again, so this limits what a tick can cost. It's enough for a
// sentence on every tree in the largest plot.
const max_note_bytes = 100_000

fn bytes_in(notes: Map<Int, Note>) -> Int { notes.values().sum(note => note.size) }

// A blank note is removed.
export mutation set_note(
  user: User,
  edit db: State,
  id: Text,
  number: TreeNumber,
  change: Edit<Note>,
) -> Note {
  // It saves the note that it returns, and changes no tick, no star and no other note.
  claim if succeeds {
    (old db).saved_plan(id, user.id) is some(before)
      and db.saved_plan(id, user.id) is some(after)
      and identical(after, state.Plan { ..before, notes: after.notes })
      and (after.notes.get(number) else "") == result
      and every other: Int {
        other == number or after.notes.get(other) == before.notes.get(other)
      }
  }

  // A plan's notes never grow past 100,000 bytes.
  claim if succeeds {
    (old db).saved_plan(id, user.id) is some(before)
      and db.saved_plan(id, user.id) is some(after)
      and after.notes.values().sum(note => note.size)
        <= max(100_000, before.notes.values().sum(note => note.size))
  }

  viewer = access.viewer(db, user, id, :mark)
  _ = access.tree(db, viewer, number)
  var notes = access.plan(db, viewer, user.id).notes
  room = max(max_note_bytes, bytes_in(notes))  // An earlier release may have saved more.
  note = change.over(notes.get(number) else "")
  if note.is_blank() { _ = notes.swap_remove(number) } else { notes[number] = note }
  if bytes_in(notes) > room {
    fail calls.invalid("Your plan has no room for this note. Shorten it, or some of your others.")
  }

  change_own(edit db, viewer, plan => { plan.notes = notes })
  if note.is_blank() { "" } else { note }
}

// This only tells the forester. The plan can still be changed until the exercise closes.
// `ticked` and `starred` are what the trainee's screen shows, some of which may never have arrived.
export mutation finish(
  user: User,
  edit db: State,
  id: Text,
  ticked: Set<Int>,
  starred: Set<Int> = Set(),
) {
  // Nobody is said to have finished a plan other than the one that they saw.
  spec is_as_seen = (old db).saved_plan(id, user.id) is some(saved)
    and every number: Int { saved.cut.has(number) == ticked.has(number) }
    and every number: Int { saved.starred.has(number) == starred.has(number) }
  claim succeeds == (may_mark(old db, id, user.id) and is_as_seen)
  claim if succeeds {
    (old db).saved_plan(id, user.id) is some(before)
      and identical(db.saved_plan(id, user.id), some(state.Plan { ..before, is_finished: true }))
  }

  viewer = access.viewer(db, user, id, :mark)
  current = access.plan(db, viewer, user.id)
  if current.cut != ticked or current.starred != starred {
    fail calls.invalid(
      "Your ticks and stars weren't all saved. Check your plan, and then finish again."
    )
  }

  change_own(edit db, viewer, plan => { plan.is_finished = true })
}

// For a trainee who had finished, and needs more time.
export mutation resume(user: User, edit db: State, id: Text) {
  claim succeeds == may_mark(old db, id, user.id)
  claim if succeeds {
    (old db).saved_plan(id, user.id) is some(before)
      and identical(db.saved_plan(id, user.id), some(state.Plan { ..before, is_finished: false }))
  }

  viewer = access.viewer(db, user, id, :mark)
  change_own(edit db, viewer, plan => { plan.is_finished = false })
}

spec fn is_moved(before: Set<Int>, after: Set<Int>, from: Int, to: TreeNumber?) -> Bool {
  every number: Int {
    after.has(number)
      == ((number != from and before.has(number)) or (number == to and before.has(from)))
  }
}

// A forester may mark a draft, and then renumber one of its trees, or delete it, which is `none`.
pub fn follow_tree(
  edit db: State,
  forester: Viewer,
  old_number: TreeNumber,
  new_number: TreeNumber?,
) {
  // It leaves no mark on the old number, and adds none except on the new one.
  claim if succeeds {
    (old db).saved_plan(forester.exercise_id, forester.user_id) is some(before)
      and db.saved_plan(forester.exercise_id, forester.user_id) is some(after)
      and every number: Int {
        number == new_number
          or after.marks(number) == (number != old_number and before.marks(number))
      }
  }

  // A tick or a star moves as what it was, so the new number can't end up with both.
  claim if succeeds {
    (old db).saved_plan(forester.exercise_id, forester.user_id) is some(before)
      and db.saved_plan(forester.exercise_id, forester.user_id) is some(after)
      and is_moved(before.cut, after.cut, old_number, new_number)
      and is_moved(before.starred, after.starred, old_number, new_number)
  }

  change_own(edit db, forester, plan => {
    (was_cut, note) = (plan.cut.swap_remove(old_number), plan.notes.swap_remove(old_number))
    was_starred = plan.starred.swap_remove(old_number)
    number = new_number else return
    if was_cut { plan.cut.add(number) }
    if was_starred { plan.starred.add(number) }
    if note is some(text) { plan.notes[number] = text }
  })
}

fn change_own(edit db: State, viewer: Viewer, change: fn(edit state.Plan)) {
  var plan = access.plan(db, viewer, viewer.user_id)
  change(edit plan)
  db.plans.put((viewer.exercise_id, viewer.user_id), Private(viewer.user_id, plan))
}
