// An account is no use at an address that no team would take.
import calls { Edit }
import test_tabs { css }
import server/scenarios { checkpoint, wait }
import ./account { signed_in }
import ./cast { Cast, sam_id }
import ./main { play }
import ./people
import ./team { Details }

with scenarios

const unsupported = "Letters and symbols outside ASCII, such as é, aren't supported in an address."

test "inviting an address outside ASCII makes no account and no mail" {
  play(() => {
    (admin, since) = (signed_in("admin"), checkpoint())
    expect admin.send(Server.people.invite("Émile", "émile@example.com", :member)) fails e
      and e.message == unsupported
    wait(20s)
    expect admin.send(Server.people.list()).size == 1 and since.outgoing_calls("MAIL").is_empty()
  })
}

// A browser has its own ideas: it stops the first of these, and respells the second.
test "both forms say that letters outside ASCII aren't supported" with test_tabs {
  address = each("émile@example.com", "emile@exämple.com")
  play(() => {
    atlas = cast.with_team()
    office = signed_in("admin").open_tab("/people")
    office.type("Their name", "Émile")
    office.type("Their email", address)
    office.click("Invite")
    expect office.is_visible(unsupported) and office.count(css(".list li")) == 5

    tab = atlas.ann.open_tab("/projects/{atlas.id}/team")
    tab.type("Name", "Émile")
    tab.type("Email", address)
    tab.click("Add to the team")
    expect tab.is_visible(unsupported) and tab.count(css(".team li")) == 4
  })
}

// What can go anywhere in an address. The Kelvin sign is lowered to an ASCII k by some rules.
table Piece | text: Str {
  nothing   | ""
  capital   | "Q"
  tag       | "+1"
  dot       | "."
  hyphen    | "-"
  low_line  | "_"
  space     | " "
  quote     | "\""
  at        | "@"
  long      | "xxxxxxxxxxxxxxxxxxxxxxxxxxxxxxxxxxxxxxxxxxxxxxxxxxxxxxxxxxxxxxxx"
  accent    | "é"
  cyrillic  | "о"
  kelvin    | "\u{212a}"
  no_break  | "\u{a0}"
}

type Place = first | before_at | after_at | in_domain | last

fn spelled(mailbox: Str, piece: Piece, place: Place) -> Text {
  match place {
    :first => "{piece.text}{mailbox}@example.com"
    :before_at => "{mailbox}{piece.text}@example.com"
    :after_at => "{mailbox}@{piece.text}example.com"
    :in_domain => "{mailbox}@exam{piece.text}ple.com"
    :last => "{mailbox}@example.com{piece.text}"
  }
}

test "an address is invited only if a team takes it, and is otherwise refused in the same words" {
  set_time_limit(2m)
  place = each(Place.all)
  play(() => {
    (Cast { id, ann, .. }, admin) = (cast.with_team(), signed_in("admin"))
    for n, piece in Piece.all {
      details = Details { name: "Di {n}", email: spelled("di{n}", piece, place) }
      adding = ann.post_call(Server.team.add(id, details))
      inviting = admin.post_call(Server.people.invite(details.name, details.email, :member))
      expect adding.contains("outside ASCII")
        == (piece is :accent | :cyrillic | :kelvin | :no_break)
      if adding.status() == 200 { continue }

      expect inviting.status() == 400 and inviting.body == adding.body
      moving = Server.team.update(id, sam_id, Edit.of(cast.person("Sam", :sponsor), details))
      expect ann.post_call(moving).body == adding.body
    }

    // Each new account has its place.
    on_team = ann.send(Server.team.list(id)).map(member => member.details.email)
    accounts = admin.send(Server.people.list()).map(person => person.email.lower_ascii())
    expect accounts.size > 5 and accounts.filter(it => not on_team.has(it)) == ["admin@example.com"]
  })
}
