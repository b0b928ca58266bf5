import server/scenarios
import ./account { signed_in }
import ./building { building }
import ./cubbies
import ./main { play }
import ./people { invited }

with scenarios

test "the manager loads the sample, and is then one of its residents" {
  play(() => {
    manager = signed_in("admin")
    manager.send(Server.sample.load())
    wall = manager.send(Server.cubbies.wall())
    expect wall.size == 18 and wall.sum(cubby => cubby.count) == 22
    expect manager.send(Server.account.me()).is_resident
  })
}

test "the sample can't be loaded by a clerk, or into a building that's in use" {
  play(() => {
    expect invited("clerk", :staff).0.send(Server.sample.load()) fails e and e.kind is :forbidden
    expect building().desk.send(Server.sample.load()) fails e
      and e.message.contains("only be loaded")
  })
}
