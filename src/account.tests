// Scenes get their users from `joined` and `signed_in`, and from people.tests.
import test_tabs { BrowserTab, css, open_tab }
import server/scenarios {
  Checkpoint, TestClient, anonymous, as_user, becomes_true, checkpoint, last_as_reply, wait,
}
import ./cast
import ./main { play }
import ./people { invited }
import ./reset

// `Server.FILE.NAME(…)` makes the call that the page would. A client's `send` sends it and returns
// the result, or fails as it would on the page. `post_call` returns the whole reply.
pub fn joined(name: Str) -> TestClient { invited(name).0 }

// Returns the code that ends the link in the newest mail to them.
pub fn mailed_code(name: Str, since: Checkpoint) -> Text {
  to_them: Text = "MAIL {name}@example.com"
  expect becomes_true(20s, () => not since.outgoing_calls(to_them).is_empty())
  line = copy last_as_reply(since.outgoing_calls(to_them)).body.lines()[0]
  Text(line.cut('#').1 else panic("a mail starts with its link"))
}

// The settings in `play` add an admin, who is `signed_in("admin")`.
pub fn signed_in(name: Str) -> TestClient {
  signing_in = Server.account.sign_in("{name}@example.com", "a-password")
  as_user(name).with_login(anonymous().post_call(signing_in))
}

pub fn sign_in_by_form(tab: BrowserTab, name: Str, password: Str) {
  tab.type("Email", "{name}@example.com")
  tab.type("Password", password)
  tab.click("Sign in")
}

test "signing in takes the right password, which its owner can change" with scenarios, test_tabs {
  play(() => {
    (_, tab) = (joined("ann"), open_tab("/"))
    sign_in_by_form(tab, "ann", "a-wrong-one")
    expect tab.is_visible("Those details don't match an account.")
    sign_in_by_form(tab, "ann", "a-password")
    tab.visit("/account")
    tab.type("Current password", "a-password")
    tab.type("New password", "another-password")
    tab.click("Change password")
    expect tab.is_visible("Your password has been changed.")
  })
}

test "nobody joins without an invitation, even with a place on a team" with scenarios, test_tabs {
  play(() => {
    (atlas, admin) = (cast.with_promise(), signed_in("admin"))
    tab = atlas.ann.open_tab("/projects/{atlas.id}/team")
    tab.type("Name", "Di")
    tab.type("Email", "di@example.com")
    tab.click("Add to the team")
    expect tab.has_text(css("form"), "the site's staff must invite them")

    since = checkpoint()
    for code in [none, some("123456")] {
      joining = Server.account.join("di", "di@example.com", "a-password", code)
      expect anonymous().post_call(joining).contains("You need an invitation to join.")
    }

    anonymous().send(Server.reset.send_link("di@example.com"))
    wait(1m)
    expect since.outgoing_calls("MAIL").is_empty() and admin.send(Server.people.list()).size == 5
    expect anonymous().send(Server.account.sign_in("di@example.com", "a-password")) fails _

    admin.send(Server.people.invite("Di", "di@example.com", :member))
    dis = open_tab("/reset#{mailed_code("di", since)}", browser: "phone")
    dis.type("Password", "her-own-password")
    dis.click("Set password")
    dis.click("Sign in with it")
    expect dis.texts(css("button")) == ["Sign in"]
    sign_in_by_form(dis, "di", "her-own-password")
    expect dis.texts(css(".card h2")) == ["Atlas"]
    for screen in [tab.screen(), open_tab("/", browser: "visitor").screen()] {
      expect not screen.lower_ascii().contains("create an account")
    }
  })
}
