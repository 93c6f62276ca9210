import calls { Edit, Seen }
import server/access_test { Customer }
import server/scenarios { TestClient, anonymous }
import server/two_worlds
import ../share/teammate { TeamRole }
import ./account { joined, signed_in }
import ./cast { Cast, build, person, sam_id }
import ./forecast
import ./home
import ./main { play }
import ./people { invited }
import ./planning { TaskDetails }
import ./projects
import ./revisions { Estimate }
import ./team { Member }
import ./take_backs

// This fails if a user can see or change what's another's, or use what's only for staff. It finds
// each export by itself.
test "each route keeps users apart" with scenarios {
  set_time_limit(5m)
  access_test.run(play, set_up_users, [
    :shared("/_calls/account/join"),
    :shared("/_calls/reset/*"),
  ])
}

// The test above lets a `:shared` route send anything. This one plays a scene twice, changing only
// a secret, and fails if any route then sends an outsider something different. Copy it for each
// thing that your app hides, such as a private title or a bid.
test "only staff can tell what a member's email address is" with scenarios {
  set_time_limit(5m)
  two_worlds.run(play, worlds => {
    (admin, (bo, _)) = (signed_in("admin"), invited("bo"))
    _ = worlds.secretly_either(
      owner: admin,
      outsiders: [bo, anonymous()],
      () => admin.post_call(Server.people.invite("Ann", "ann@example.com", :member)),
      () => admin.post_call(Server.people.invite("Ann", "amy@example.com", :member)),
    )
  })
}

test "outsiders, even the site's admin, can't tell that a launch has slipped" with scenarios {
  set_time_limit(5m)
  two_worlds.run(play, worlds => {
    atlas = cast.with_promise()
    outsiders = [joined("mal"), signed_in("admin"), anonymous()]
    (id, details) = (atlas.id, TaskDetails(atlas.task(build)))
    (slip, guess) = (atlas.revision(build, 30, "Our supplier quit"), atlas.revision(build, 11))
    by_date = [atlas.revision_to(build, cast.march(26)), atlas.finishing(build, cast.march(1))]
    _ = worlds.secretly(owner: atlas.bo, outsiders: outsiders, () => atlas.bo.post_call(slip))

    // These would be refused as out of date in just one world, if that were tested before access.
    sam = person("Sam", :sponsor)
    for outsider in outsiders {
      _ = outsider.post_call(guess)
      for call in by_date { _ = outsider.post_call(call) }
      _ = outsider.post_call(atlas.taking_back(1))
      _ = outsider.post_call(Server.planning.update(id, build, Edit.of(details, details)))
      _ = outsider.post_call(Server.team.update(id, sam_id, Edit.of(sam, sam)))
    }
  })
}

test "a stranger's write is answered just as if the project didn't exist" with scenarios {
  is_promised = each(false, true)
  play(() => {
    atlas = if is_promised { cast.with_promise() } else { cast.with_plan() }
    for outsider in [joined("mal"), signed_in("admin")] {
      refusals = try_writes(outsider, atlas.id, atlas)
      expect refusals == try_writes(outsider, "nothing", atlas)
      expect refusals.all(refusal => refusal.0 == 404)
    }
  })
}

// Sends each of a project's mutations, with what's in `atlas`, and returns the statuses and bodies.
fn try_writes(client: TestClient, id: Str, atlas: Cast) -> List<(Int, Text)> {
  (task, sam, settings) = (atlas.task(build), person("Sam", :sponsor), cast.settings("Atlas"))
  (details, estimate) = (TaskDetails(task), Estimate { task_id: build, days: task.days })
  [
    client.post_call(Server.home.set_archived(id, true)),
    client.post_call(Server.planning.add(id, details, "Why")),
    client.post_call(Server.planning.update(id, build, Edit.of(details, details))),
    client.post_call(Server.planning.drop(id, Seen.of(task), "Why")),
    client.post_call(Server.projects.update(id, Edit.of(settings, settings))),
    client.post_call(Server.projects.promise(id, cast.proposal(atlas.ann, atlas.id))),
    client.post_call(Server.projects.delete(id, cast.contents(atlas.ann, atlas.id))),
    client.post_call(Server.revisions.revise(id, Seen.of(estimate), 11, "Why")),
    client.post_call(Server.revisions.revise_by_date(id, Seen.of(estimate), cast.march(26), "Why")),
    client.post_call(Server.revisions.finish(id, Seen.of(estimate), cast.march(1), "Why")),
    client.post_call(Server.revisions.reopen(id, build)),
    client.post_call(Server.take_backs.take_back(id, 1, "Why")),
    client.post_call(Server.team.add(id, sam)),
    client.post_call(Server.team.update(id, sam_id, Edit.of(sam, sam))),
    client.post_call(Server.team.remove(id, Seen.of(Member { id: sam_id, details: sam }))),
  ].map(reply => (Int(reply.status()), reply.body.utf8_lossy()))
}

// List what a lower role may use after `except`, so that a route that's added later is refused too.
const only_for_admins = """
  /_calls/people/* except /_calls/people/list /_calls/people/invite /_calls/people/withdraw
  /_calls/people/set_disabled
  """

// This is called for each of two users, on one server. If the test can't make an export work, it
// prints a line to add here, and a release waits for that.
fn set_up_users(name: Str) -> Customer {
  (user, signed_out, admin) = (joined(name), joined("old-{name}"), signed_in("admin"))
  expect signed_out.post("/_calls/sign_out", "").status() == 204
  ((clerk, _), (leaver, leaver_id)) =
    (invited("clerk-{name}", :staff), invited("left-{name}", :staff))

  id = user.send(Server.projects.create(cast.settings("{name}'s launch")))
  (deputy, deputy_row) = on_team(user, id, "deputy-{name}", :manager)
  (_, spare_row) = on_team(user, id, "spare-{name}", :sponsor)
  renamed = Edit.of(spare_row.details, person("extra-{name}", :sponsor))
  details = user.send(Server.team.update(id, spare_row.id, renamed))
  user.send(Server.team.remove(id, Seen.of(Member { id: spare_row.id, details })))
  plan_project(user, id, name)
  draft = user.send(Server.projects.create(cast.settings("{name}'s draft")))
  user.send(Server.projects.delete(draft, cast.contents(user, draft)))

  Customer {
    people: [copy user],
    staff: [copy admin, copy clerk],  // They may see every user's data.
    staff_only: ["/_calls/people/*"],
    refused: [(signed_out, "/_calls/account/my_name"), (clerk, only_for_admins)],
    leavers: [
      (leaver, admin.new_call(Server.people.set_disabled(leaver_id, true))),
      (deputy, user.new_call(Server.team.remove(id, Seen.of(deputy_row)))),
    ],
  }
}

fn on_team(manager: TestClient, id: Str, name: Str, role: TeamRole) -> (TestClient, Member) {
  details = person(name, role)
  (joined(name), Member { id: manager.send(Server.team.add(id, details)), details })
}

fn plan_project(manager: TestClient, id: Str, name: Str) {
  for n in 0..3 {
    _ = manager.send(Server.planning.add(id, TaskDetails {
      title: "{name}'s task {n}",
      owner: 0,
      days: 2,
    }))
  }

  planned = manager.send(Server.forecast.get(id)).tasks.map(row => copy row.task)
  first = TaskDetails(planned[0])
  _ = manager.send(Server.planning.update(id, planned[0].id, Edit.of(first, TaskDetails {
    ..first,
    days: 3,
  })))

  kickoff = TaskDetails { title: "{name}'s kickoff", owner: 0, days: 1 }
  kickoff_id =
    manager.send(Server.planning.add(id, kickoff, holds_up: [planned[0].id, planned[1].id]))
  manager.send(Server.projects.promise(id, cast.proposal(manager, id)))
  manager.send(Server.planning.drop(id, Seen.of(planned[2]), "{name} cut it"))
  estimate = Seen.of(Estimate { task_id: planned[1].id, days: 2 })
  _ = manager.send(Server.revisions.revise(id, estimate, 5, "{name} was ill"))
  longer = Seen.of(Estimate { task_id: planned[1].id, days: 5 })
  _ = manager.send(Server.revisions.revise_by_date(id, longer, cast.march(12), "{name} still is"))
  _ = manager.send(Server.take_backs.take_back(id, 3, "{name} got better"))
  one_day = Seen.of(Estimate { task_id: kickoff_id, days: 1 })
  _ = manager.send(Server.revisions.finish(id, one_day, cast.march(1)))
  manager.send(Server.revisions.reopen(id, kickoff_id))
  _ = manager.send(Server.revisions.finish(id, one_day, cast.march(1)))
}
