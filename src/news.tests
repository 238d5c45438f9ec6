import server/scenarios { checkpoint, wait }
import ../test/helpers/emails { news_since }
import ../test/helpers/samples { analyst, chef, cook }
import ../test/helpers/scenes { drafted, referenced, sent }
import ./main { play }

with scenarios

test "a check causes one email of news in ten minutes, and a skipped one doesn't restart those" {
  play(() => {
    since = checkpoint()
    scene = referenced()
    _ = scene.suggest(cook, "Cy")
    wait(1m)
    _ = scene.suggest(cook, "Di")
    expect news_since(since) == 1

    wait(8m + 30s)
    _ = scene.suggest(analyst, "Eli")
    expect news_since(since) == 1
    scene.tick(chef)
    scene.untick(chef)
    expect news_since(since) == 2

    _ = scene.another("Baker", [cook]).suggest(cook, "Cy")
    expect news_since(since) == 3
  })
}

test "having nobody else is news, but ticking, removing and unticking what isn't ticked are not" {
  play(() => {
    scene = drafted([analyst, cook, chef])
    (bo, since) = (scene.suggest(analyst, "Bo"), checkpoint())
    scene.send()
    scene.unsuggest(bo)
    scene.tick(chef)
    scene.untick(cook)
    scene.ask_for_names(analyst)
    expect news_since(since) == 0
    scene.have_nobody_else(analyst)
    expect news_since(since) == 1
  })
}

test "nothing is news while the history is sent back" {
  play(() => {
    (scene, since) = (sent([analyst, cook, chef]), checkpoint())
    scene.ask_for_names(analyst)
    scene.send_back()
    scene.have_nobody_else(analyst)
    _ = scene.suggest(analyst, "Bo")
    scene.tick(analyst)
    scene.untick(analyst)
    scene.send()
    expect news_since(since) == 0
  })
}
