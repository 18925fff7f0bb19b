import server/scenarios { anonymous }
import ./samples { pawl, spool, spring }
import ./shop { create_reel, log_in, open_shop, post_release, publish, put_parts, with_server }

with scenarios

test "the public's list has only reels with a release, and the designers' has them all" {
  with_server(() => {
    lead = open_shop()
    expect create_reel(lead, "bass", "Bass").status() == 201
    publish(lead, "P1", [spool])
    expect anonymous().get("/reels").body
      == `{"items":[{"id":"trout","name":"Trout 3","latest_prototype":"P1"}],"next":null}`
    expect lead.get("/drafts").json_at("items.0") == `{"id":"bass","name":"Bass","draft_version":0}`
    expect lead.get("/drafts").int_at("items.1.draft_version") == 1
    next = lead.get("/drafts?limit=1").text_at("next")
    expect lead.get("/drafts?from={next}").text_at("items.0.id") == "trout"
  })
}

test "the public's list has each released reel once, in the order of their ids" {
  with_server(() => {
    lead = log_in("lead")
    for (id, release_count) in [("zander", 1), ("perch", 0), ("bass", 3), ("trout", 2)] {
      expect create_reel(lead, id, "A {id}").status() == 201
      expect put_parts(lead, [spool], reel: id).status() == 200
      for nth in 1..=release_count { expect post_release(lead, "P{nth}", 1, id).status() == 201 }
    }

    first = anonymous().get("/reels?limit=2")
    expect first.json_at("items")
      == `[{"id":"bass","name":"A bass","latest_prototype":"P3"},{"id":"trout","name":"A trout","latest_prototype":"P2"}]`
    expect anonymous().get("/reels?from={first.text_at("next")}").body
      == `{"items":[{"id":"zander","name":"A zander","latest_prototype":"P1"}],"next":null}`
  })
}

test "a number from an old drawing still finds its part" {
  with_server(() => {
    lead = open_shop()
    publish(lead, "P1", [spool, spring])
    publish(lead, "P2", [spool])
    _ = put_parts(lead, [pawl])
    expect anonymous().get("/reels/trout/numbers/1").body
      == `{"number":1,"code":"spool","name":"The spool","quantity":1,"prototype":"P2","is_retired":false}`
    expect anonymous().get("/reels/trout/numbers/2").body
      == `{"number":2,"code":"spring","name":"The spring","quantity":1,"prototype":"P1","is_retired":true}`
    expect anonymous().get("/reels/trout/numbers/3").status() == 404
  })
}
