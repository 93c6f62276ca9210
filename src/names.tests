import calls { Edit }
import unicode
import server/scenarios
import ../share/teammate { Name }
import ./account { signed_in }
import ./cast { Cast, cy_id, docs }
import ./main { play }
import ./people
import ./planning { TaskDetails }
import ./projects
import ./team { Details }

with scenarios

table Gap  | text: Str {
  space    | " "
  double   | "  "
  tab      | "\t"
  line     | "\n"
  no_break | "\u{a0}"
  braille  | "\u{2800}"
}

table Unseen  | text: Str {
  nothing     | ""
  zero_width  | "\u{200b}"
  soft_hyphen | "\u{ad}"
  direction   | "\u{200e}"
  joiner      | "\u{2060}"
}

// One of the ways to write "Zoé Lee".
data Spelling {
  is_upper: Bool,
  is_composed: Bool,
  padding: Gap?,
  gaps: [Gap; 2],
  unseen: [Unseen; 3],
}

fn Spelling.text(self) -> Text {
  last_letter = if @is_composed { "é" } else { "e\u{301}" }
  gap = "{@gaps[0].text}{@unseen[1].text}{@gaps[1].text}"
  var name = "Zo{@unseen[0].text}{last_letter}{gap}Lee"
  if @is_upper { name = unicode.upper(name) }
  "{name}{@padding?.text else ""}{@unseen[2].text}"
}

test "a name is taken however it's written, and one that reads differently isn't" (
  first: Spelling,
  second: Spelling,
) {
  set_time_limit(2m)
  play(() => {
    atlas = cast.with_plan()
    expect accepted(atlas, first.text(), "first") == [true, false, true, false]
    expect accepted(atlas, second.text(), "second") == [false, false, false, false]
    expect accepted(atlas, "Zoe Lee", "third") == [true, false, true, false]
    expect accepted(atlas, "ZoéLee", "fourth") == [true, false, true, false]
  })
}

test "nothing can be given a name that shows as blank" {
  (gap, unseen) = (each(Gap.all), each(Unseen.all))

  // The type itself rules out the rest.
  name = Name.of("{gap.text}{unseen.text}{gap.text}") else return
  play(() => {
    atlas = cast.with_plan()
    expect accepted(atlas, name, "blank") == [false, false, false, false]
    renaming = Edit.of(cast.settings("Atlas"), cast.settings(name))
    inviting = Server.people.invite(name, "blank@example.com", :member)
    expect atlas.ann.post_call(Server.projects.create(cast.settings(name))).status() == 400
    expect atlas.ann.post_call(Server.projects.update(atlas.id, renaming)).status() == 400
    expect signed_in("admin").post_call(inviting).status() == 400
  })
}

// Tries the name on a new task, an old task, a new teammate and an old teammate, in that order.
fn accepted(atlas: Cast, name: Str, mailbox: Str) -> List<Bool> {
  Cast { id, ann, .. } = atlas
  (task, cy) = (TaskDetails(atlas.task(docs)), cast.person("Cy", :contributor))
  renamed = TaskDetails { ..task, title: name }
  [
    ann.post_call(Server.planning.add(id, renamed)),
    ann.post_call(Server.planning.update(id, docs, Edit.of(task, renamed))),
    ann.post_call(Server.team.add(id, Details { name, email: "{mailbox}@example.com" })),
    ann.post_call(Server.team.update(id, cy_id, Edit.of(cy, Details { ..cy, name }))),
  ].map(reply => reply.status() == 200)
}

test "the blank Braille character makes no new name, and isn't one by itself" {
  play(() => {
    atlas = cast.with_promise()
    Cast { id, ann, .. } = atlas
    for (title, refusal) in [
      ("Build\u{2800}", "Another task already has that name."),
      ("\u{2800}", "Enter a name of up to 100 characters."),
    ] {
      expect atlas.refusal(atlas.adding(title, 1)) == refusal
      expect atlas.refusal(atlas.editing(docs, it => { it.title = title })) == refusal
    }

    twin = Details { name: "Bo\u{2800}", email: "twin@example.com" }
    expect atlas.refusal(Server.team.add(id, twin)) == "Someone on the team already has that name."
    expect ann.send(Server.team.list(id)).size == 4
  })
}
