import test_tabs { css }
import server/scenarios
import ../test/helpers/samples { contact, designer, giving, reference }
import ../test/helpers/scenes { sent }
import ../test/helpers/users { invited, joined }
import ./checks
import ./main { play }

with scenarios

test "someone who hasn't been asked for anything is told so" with test_tabs {
  play(() => {
    _ = sent([designer]).ask(designer, "Bo")
    tab = invited("Mal").0.open_tab("/")
    expect tab.has_text(css(".empty"), "Nobody has asked mal@example.com for anything.")
    expect tab.texts(css("nav a")) == ["Asked of you"]
  })
}

test "one person can be both a candidate and a referee, and sees what's left to do" with test_tabs {
  play(() => {
    scene = sent([designer])
    _ = scene.rita.send(Server.checks.open(contact("Bo"), "Cook"))
    (request_id, bo) = (scene.ask(designer, "Bo"), joined("Bo"))
    tab = bo.open_tab("/")
    (history, asked) = ("Your work history, for Cook", "A reference for Ann, Designer at Acme")
    expect tab.texts(css("main li a")) == [asked, history] and tab.texts(css("nav .badge")) == ["2"]

    _ = bo.send(giving(request_id, reference("2020-01", "2020-06", 3)))
    tab.reload()
    expect tab.texts(css("main li a")) == [history, asked] and tab.texts(css("nav .badge")) == ["1"]
    expect tab.texts(css("main .status")) == ["To do", "Sent"]
    tab.click(each(history, asked))
    expect tab.has_text(css("hgroup"), "Rita is")
  })
}

test "a closed check leaves nobody anything to do" with test_tabs {
  play(() => {
    scene = sent([designer])
    (_, bo) = (scene.ask(designer, "Bo"), joined("Bo"))
    scene.close()
    for person in [scene.ann, bo] {
      tab = person.open_tab("/")
      expect tab.texts(css("main .status")) == ["Closed"] and tab.count(css("nav .badge")) == 0
    }
  })
}
