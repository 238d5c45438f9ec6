import server/scenarios { checkpoint, wait }
import ../test/helpers/emails { news_since }
import ../test/helpers/samples { contact }
import ./checks
import ./history { Entry }
import ./leads { Career, drafted_career, referenced_career, sent_career }
import ./main { play }
import ./suggestions

with scenarios

test "a check causes one email of news in ten minutes, and a skipped one doesn't restart those" {
  play(() => {
    since = checkpoint()
    career = referenced_career()
    _ = career.suggest(career.cook, "Cy")
    wait(1m)
    _ = career.suggest(career.cook, "Di")
    expect news_since(since) == 1

    wait(8m + 30s)
    _ = career.suggest(career.acme, "Eli")
    expect news_since(since) == 1
    career.tick(career.chef)
    career.untick(career.chef)
    expect news_since(since) == 2

    other = Career { ..career, id: career.rita.send(Server.checks.open(contact("Ann"), "Baker")) }
    cook = Entry {
      ..career.cook,
      id: other.ann.send(Server.history.add(other.id, career.cook.job)),
    }

    other.send()
    _ = other.suggest(cook, "Cy")
    expect news_since(since) == 3
  })
}

test "having nobody else is news, but ticking, removing and unticking what isn't ticked are not" {
  play(() => {
    career = drafted_career()
    (bo, since) = (career.suggest(career.acme, "Bo"), checkpoint())
    career.send()
    career.ann.send(Server.suggestions.remove(bo))
    career.tick(career.chef)
    career.untick(career.cook)
    career.ask_for_names(career.acme)
    expect news_since(since) == 0
    career.have_nobody_else(career.acme)
    expect news_since(since) == 1
  })
}

test "nothing is news while the history is sent back" {
  play(() => {
    (career, since) = (sent_career(), checkpoint())
    career.ask_for_names(career.acme)
    career.send_back()
    career.have_nobody_else(career.acme)
    _ = career.suggest(career.acme, "Bo")
    career.tick(career.acme)
    career.untick(career.acme)
    career.send()
    expect news_since(since) == 0
  })
}
