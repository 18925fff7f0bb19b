// Proves that what the public is sent doesn't depend on work that hasn't been released, and that a
// rename leaves what has gone out alone. Nothing calls this code.
import error
import ./names { Code, Name }
import ./numbers { Number }
import ./paging { Page, Wanted }
import ./reels { NumberView, PublishedReel }
import ./releases { ChangesView, ReleaseView, Summary }
import ./state { Draft, Reel, State }

// Every public route that reads the stored data, with its inputs.
pub type Get =
  | reel_list(Wanted)
  | number(reel: Code, number: Number)
  | release_list(reel: Code, wanted: Wanted)
  | release(reel: Code, prototype: Code)
  | image(reel: Code, prototype: Code)
  | changes(reel: Code, since: Code, prototype: Code)

type Outcome =
  | reel_list(Page<PublishedReel>)
  | number(NumberView)
  | release_list(Page<Summary>)
  | release(ReleaseView)
  | image(Text)
  | changes(ChangesView)
  | refused(error.Error)

fn outcome_of(state: State, get: Get) -> Outcome {
  reply_to(state, get) catch refusal { :refused(refusal) }
}

fn reply_to(state: State, get: Get) -> Outcome {
  match get {
    :reel_list(wanted) => :reel_list(reels.published(state, wanted))
    :number(reel, number) => :number(reels.part_numbered(state, reel, number))
    :release_list(reel, wanted) => :release_list(releases.summaries(state, reel, wanted))
    :release(reel, prototype) => :release(releases.view_of(state, reel, prototype))
    :image(reel, prototype) => :image(releases.image_of(state, reel, prototype))
    :changes(reel, since, prototype) =>
      :changes(releases.changes_since(state, reel, since, prototype))
  }
}

pub fn a_draft_is_hidden(edit state: State, get: Get, id: Code, draft: Draft) -> ProofOnly<Bool>
    fails nothing {
  claim result

  before = outcome_of(state, get)
  state.drafts.put(id, draft)
  after = outcome_of(state, get)
  proof_only(identical(before, after))
}

// That's a new reel, the numbers that a draft has taken, or a name that never went out. Only a
// released reel's name is public, and its first name if an older release shows that.
pub fn a_reel_is_hidden(edit state: State, get: Get, id: Code, reel: Reel) -> ProofOnly<Bool>
    fails nothing {
  claim result
    or (reel.first_name() != (old state).reels.row(id)?.first_name() and any place: Int {
      (old state).releases.row((id, place)) is some(release) and release.reel_name is none
    })

  if state.releases.count_under(id) > 0 and state.reels.get(id)?.name != reel.name {
    return proof_only(true)
  }

  before = outcome_of(state, get)
  state.reels.put(id, reel)
  after = outcome_of(state, get)
  proof_only(identical(before, after))
}

// A repairer's printed drawing still matches what's served. Only the list of reels has the new
// name.
pub fn a_rename_changes_no_release(
  edit state: State,
  get: Get,
  id: Code,
  name: Name,
) -> ProofOnly<Bool> fails nothing {
  claim result or get is :reel_list(_)

  before = outcome_of(state, get)
  reels.rename(edit state, id, name) catch _ {}
  after = outcome_of(state, get)
  proof_only(identical(before, after))
}
