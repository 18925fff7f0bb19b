import server/scenarios { anonymous }
import ./samples { pawl, spool, spring }
import ./shop { open_shop, publish, put_parts, with_server }

with scenarios

test "the public's list has only reels with a release, and the designers' has them all" {
  with_server(() => {
    lead = open_shop()
    expect lead.post("/reels", `{"id":"bass","name":"Bass"}`).status() == 201
    publish(lead, "P1", [spool])
    expect anonymous().get("/reels").body
      == `{"items":[{"id":"trout","name":"Trout 3","latest_prototype":"P1"}],"next":null}`
    expect lead.get("/drafts").json_at("items.0") == `{"id":"bass","name":"Bass","draft_version":0}`
    expect lead.get("/drafts").int_at("items.1.draft_version") == 1
  })
}

test "a number from an old drawing still finds its part" {
  with_server(() => {
    lead = open_shop()
    publish(lead, "P1", [spool, spring])
    publish(lead, "P2", [spool])
    _ = put_parts(lead, [pawl])
    expect anonymous().get("/reels/trout/numbers/1").body
      == `{"number":1,"code":"spool","name":"The spool","quantity":1,"prototype":"P2","is_retired":false}`
    expect anonymous().get("/reels/trout/numbers/2").body
      == `{"number":2,"code":"spring","name":"The spring","quantity":1,"prototype":"P1","is_retired":true}`
    expect anonymous().get("/reels/trout/numbers/3").status() == 404
  })
}
