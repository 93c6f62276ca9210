// An account is no use at an address that no team would take.
import test_tabs { css }
import server/scenarios { checkpoint, wait }
import ./account { signed_in }
import ./cast
import ./main { play }
import ./people

with scenarios

const unsupported = "Letters and symbols outside ASCII, such as é, aren't supported in an address."

test "inviting an address outside ASCII makes no account and no mail" {
  play(() => {
    (admin, since) = (signed_in("admin"), checkpoint())
    expect admin.send(Server.people.invite("Émile", "émile@example.com", :member)) fails e
      and e.message == unsupported
    wait(20s)
    expect admin.send(Server.people.list()).size == 1 and since.outgoing_calls("MAIL").is_empty()
  })
}

// A browser has its own ideas: it stops the first of these, and respells the second.
test "both forms say that letters outside ASCII aren't supported" with test_tabs {
  address = each("émile@example.com", "emile@exämple.com")
  play(() => {
    atlas = cast.with_team()
    office = signed_in("admin").open_tab("/people")
    office.type("Their name", "Émile")
    office.type("Their email", address)
    office.click("Invite")
    expect office.is_visible(unsupported) and office.count(css(".list li")) == 5

    tab = atlas.ann.open_tab("/projects/{atlas.id}/team")
    tab.type("Name", "Émile")
    tab.type("Email", address)
    tab.click("Add to the team")
    expect tab.is_visible(unsupported) and tab.count(css(".team li")) == 4
  })
}
