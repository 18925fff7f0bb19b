import server/scenarios { anonymous, day, kill, start, wait }
import ./shop { log_in, sign_up, with_server }

with scenarios

const trout = `{"id":"trout","name":"Trout 3"}`

test "a reel is created once, and survives a crash" {
  with_server(() => {
    lead = log_in("lead")
    expect lead.post("/reels", trout).status() == 201
    kill()
    start([])
    expect lead.post("/reels", trout).status() == 409
  })
}

test "strangers and visitors can't create a reel" {
  with_server(() => {
    expect anonymous().post("/reels", trout).status() == 401
    expect sign_up("ann").post("/reels", trout).status() == 403
  })
}

test "an old session needs the password to delete the account" {
  with_server(() => {
    ann = sign_up("ann")
    wait(day)
    expect ann.delete("/me").status() == 403
    expect ann.call("DELETE", "/me", `{"password":"ann password"}`).status() == 204
  })
}
