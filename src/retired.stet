// A code is retired on a reel when one of its releases has it, and its latest doesn't. It may only
// come back under the name that it last had, since repairers still order its number by that.
import error
import ./design { Part }
import ./drawing { Listing }
import ./names { Code }
import ./state { State }

pub const error_code = "retired_code"

spec fn has_code(state: State, reel: Text, place: Int, code: Text) -> Bool {
  state.releases.row((reel, place)) is some(release)
    and any item in release.drawing.items { item.part.code == code }
}

// The code is retired, and the release at `place` is the last that had it.
spec fn is_retired_after(state: State, reel: Text, place: Int, code: Text) -> Bool {
  place < state.releases.count_in(:under(reel))
    and has_code(state, reel, place, code)
    and every later: Int {
      if later > place { not has_code(state, reel, later, code) }
    }
}

// The part has a retired code, under another name than that last had.
pub spec fn reuses_code(state: State, reel: Text, part: Part) -> Bool {
  any place: Int {
    is_retired_after(state, reel, place, part.code)
      and state.releases.row((reel, place)) is some(release)
      and any was in release.drawing.items {
        was.part.code == part.code and was.part.name != part.name
      }
  }
}

// A reel's numbers stay with their codes, so to keep a code's name is to keep its number's.
pub proof fn numbers_keep_their_names(state: State, reel: Text) {
  claim if state.has_stable_numbers()
      and state.drafts.row(reel) is some(draft)
      and every item in draft.drawing.items { not reuses_code(state, reel, item.part) } {
    state.keeps_retired_names(reel, draft.drawing)
  }
}

// Fails with a 409 that names the first part at fault. Call it in the change that saves or releases
// the parts, since a release can retire a code at any time before that.
pub fn check_names(state: State, reel: Code, parts: [Part]) {
  claim succeeds == every part in parts { not reuses_code(state, reel, part) }

  for index, part in parts {
    was = retired_part(state, reel, part.code) else continue
    if was.name != part.name { fail refusal(was, "parts[{index}].code") }
  }
}

// If the code is retired, returns its part as it was last released.
fn retired_part(state: State, reel: Code, code: Code) -> Listing? {
  claim if result is some(was) {
    any place: Int {
      is_retired_after(state, reel, place, code)
        and state.releases.row((reel, place)) is some(release)
        and any item in release.drawing.items { item.part.code == code and was.describes(item) }
    }
  } else {
    every place: Int { not is_retired_after(state, reel, place, code) }
  }

  place = try last_place_with(state, reel, code)
  if place >= state.releases.count_under(reel) { return none }
  try state.releases.read(
    (reel, place),
    release => release.drawing.items.first_where(item => item.part.code == code)?.listing(),
  )
}

// Which of the reel's releases was the last to have the code.
fn last_place_with(state: State, reel: Code, code: Code) -> Int? {
  claim if result is some(place) { has_code(state, reel, place, code) }
  claim every other: Int {
    if has_code(state, reel, other, code) { result is some(place) and other <= place }
  }

  newest = state.releases.all_with_key(it => it.part, (reel, code)).reversed().limit(1).keys()
  (_, place) = try newest.first()
  place
}

// An error's reason is logged, so it can't hold a name that someone typed. A sentence's values can,
// and `errors.respond` sends the sentence.
fn refusal(was: Listing, field: Str) -> error.Error {
  error.with_sentence(
    error.with_field(error.conflict(code: error_code), field),
    `was retired as number {number}, "{name}", so use a new code for a different part`,
    [("number", "{was.number}"), ("name", was.name)],
  )
}
