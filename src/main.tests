import tasks
import server/scenarios { anonymous, day, kill, start, wait }
import ./shop { hire, log_in, sign_up, with_server }

with scenarios

const trout = `{"id":"trout","name":"Trout 3"}`

test "a reel is created once, and survives a crash" {
  with_server(() => {
    lead = log_in("lead")
    expect lead.post("/reels", trout).status() == 201
    kill()
    start([])
    expect lead.post("/reels", trout).status() == 409
  })
}

test "strangers and visitors can't create a reel" {
  with_server(() => {
    expect anonymous().post("/reels", trout).status() == 401
    expect sign_up("ann").post("/reels", trout).status() == 403
  })
}

test "an old session needs the password to delete the account" {
  with_server(() => {
    ann = sign_up("ann")
    wait(day)
    expect ann.delete("/me").status() == 403
    expect ann.call("DELETE", "/me", `{"password":"ann password"}`).status() == 204
  })
}

test "the lead makes someone a designer, and can take that back" {
  with_server(() => {
    lead = log_in("lead")
    ann = hire(lead, "ann", "designer")
    expect lead.get("/members").json_at("items.1") == `{"name":"ann","role":"designer"}`
    expect ann.post("/reels", trout).status() == 201
    expect ann.put("/members/lead/role", `{"role":"visitor"}`).status() == 403
    expect ann.get("/members").status() == 403

    expect lead.put("/members/ann/role", `{"role":"visitor"}`).status() == 200
    expect ann.post("/reels", `{"id":"bass","name":"Bass"}`).status() == 403
    expect lead.put("/members/nobody/role", `{"role":"designer"}`).status() == 404
  })
}

test "leads can't demote themselves, or both each other at once" {
  with_server(() => {
    leads = [log_in("lead"), hire(log_in("lead"), "ann", "lead")]
    expect leads[0].put("/members/lead/role", `{"role":"visitor"}`).status() == 409

    others = ["ann", "lead"]
    statuses = simulate(
      only: [],
      () => tasks.map_index(
        2,
        i => leads[i].put("/members/{others[i]}/role", `{"role":"visitor"}`).status(),
      ),
    )
    expect statuses.sorted() == [200, 403]
  })
}
