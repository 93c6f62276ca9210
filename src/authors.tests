// Who a screen says wrote an entry.
import calls { Edit, Seen }
import test_tabs { css }
import server/scenarios { wait }
import ./account { joined }
import ./cast { Cast, ann_id, bo_id, build }
import ./main { play }
import ./team { Details, Member }

with scenarios

fn saved_details(atlas: Cast, person_id: Int) -> Details {
  members = atlas.sam.send(Server.team.list(atlas.id))
  members.first_where(it => it.id == person_id)?.details else panic("they aren't on the team")
}

fn rename(atlas: Cast, person_id: Int, name: Str) {
  saved = saved_details(atlas, person_id)
  change = Edit.of(saved, Details { ..saved, name })
  _ = atlas.ann.send(Server.team.update(atlas.id, person_id, change))
}

// Build's entries have these authors on each screen that names one. The oldest comes first.
fn expect_authors(atlas: Cast, authors: [Text]) {
  tab = atlas.sam.open_tab("/projects/{atlas.id}")
  dated = authors.reversed().map(author => "{author} · Mar 1, 2027")
  expect tab.texts(css(".entries small")) == dated[..min(5, dated.size)]
  tab.visit("/projects/{atlas.id}/plan/{build}")
  expect tab.texts(css(".entries small")) == dated
  tab.click("Ledger")
  expect tab.texts(css("tbody [data-tip] small")) == authors.reversed().map(it => "by {it}")
  tab.close()
}

test "an entry that's written under a borrowed name shows its author's address" with test_tabs {
  play(() => {
    atlas = cast.with_promise()
    rename(atlas, bo_id, "Bob")
    rename(atlas, ann_id, "Bo")
    _ = atlas.ann.send(atlas.revision(build, 12))
    rename(atlas, ann_id, "Ann")
    rename(atlas, bo_id, "Bo")
    _ = atlas.bo.send(atlas.revision(build, 13))
    expect_authors(atlas, ["Bo (ann@example.com)", "Bo"])

    tab = atlas.sam.open_tab("/projects/{atlas.id}/ledger")
    tab.type(css("input[type=search]"), "ann@example.com")
    wait(1s)
    expect tab.texts(css("tbody [data-tip] small")) == ["by Bo (ann@example.com)"]
  })
}

// Ann and Di are both managers. Eve has no account, but her address can be given a place.
type Writer = ann | di
type Mailbox = ann | di | eve

table Alias | text: Str {
  ann       | "Ann"
  di        | "Di"
  loud_di   | "DI"
  eve       | "Eve"
}

type Step =
  | write(Writer)
  | rename(Mailbox, Alias)
  | readdress(Mailbox, Mailbox)
  | remove(Mailbox)
  | add(Mailbox, Alias)

fn Mailbox.address(self) -> Text { "{@name}@example.com" }

fn member_at(atlas: Cast, address: Str) -> Member? {
  atlas.sam.send(Server.team.list(atlas.id)).first_where(it => it.details.email == address)
}

// Ann tries the step. The server refuses some, such as a name that's taken.
fn change_team(atlas: Cast, step: Step) {
  Cast { id, ann, .. } = atlas
  match step {
    :write(_) => {}
    :rename(mailbox, alias) => {
      Member { id: person_id, details } = member_at(atlas, mailbox.address()) else return
      change = Edit.of(details, Details { ..details, name: alias.text })
      _ = ann.post_call(Server.team.update(id, person_id, change))
    }
    :readdress(from, to) => {
      Member { id: person_id, details } = member_at(atlas, from.address()) else return
      change = Edit.of(details, Details { ..details, email: to.address() })
      _ = ann.post_call(Server.team.update(id, person_id, change))
    }
    :remove(mailbox) => {
      member = member_at(atlas, mailbox.address()) else return
      _ = ann.post_call(Server.team.remove(id, Seen.of(member)))
    }
    :add(mailbox, alias) => {
      details = Details { name: alias.text, email: mailbox.address(), role: :manager }
      _ = ann.post_call(Server.team.add(id, details))
    }
  }
}

test "a name stands alone just if the Team screen has it at the author's address" (
  steps: [Step; 10],
) with test_tabs {
  set_time_limit(5m)
  play(() => {
    (atlas, di) = (cast.with_promise(), joined("Di"))
    change_team(atlas, :add(:di, :di))
    var signers = List<Details>()
    opening: List<Step> = [:write(:ann), :write(:di)]
    for step in opening + steps[..] {
      change_team(atlas, step)
      :write(writer) = step else continue
      signer = member_at(atlas, "{writer.name}@example.com") else continue
      client = if writer is :ann { atlas.ann } else { di }
      _ = client.send(atlas.revision(build, 11 + signers.size))
      signers.push(signer.details)
    }

    expect_authors(atlas, signers.map(signer => {
      is_there = member_at(atlas, signer.email)?.details.name == signer.name
      if is_there { "{signer.name}" } else { "{signer.name} ({signer.email})" }
    }))
  })
}
