// Anyone can join, start a production and name anyone in it, and nothing is ever deleted. So no
// screen may grow for as long as someone keeps sending requests.
import server/scenarios
import ./account { joined }
import ./additions
import ./history
import ./main { play }
import ./productions
import ./samples { start_swan_lake, swan_lake }

with scenarios

test "a stranger can't pile productions onto someone's first screen" {
  play(() => {
    (cast, mal) = (start_swan_lake(), joined("mal"))
    for _ in 0..100 { _ = mal.send(Server.productions.start(swan_lake())) }
    expect cast.ann.post_call(Server.productions.list()).body.size < 10_000
  })
}

// The first screen adds up every addition of each production that it lists.
test "a production can't be given additions without end" {
  set_time_limit(5m)
  play(() => {
    cast = start_swan_lake()
    for _ in 0..500 { _ = cast.propose("Tutus", 8000) }
    expect cast.propose("Tutus", 8000) fails e and e.kind is :invalid
  })
}

test "one company can't swamp an addition's screen by answering over and over" {
  play(() => {
    cast = start_swan_lake()
    tutus = cast.propose("Tutus", 8000)
    for _ in 0..100 { cast.decline(cast.cy, tutus) }
    expect cast.ann.post_call(Server.history.of_addition(cast.id, tutus)).body.size < 15_000
  })
}
