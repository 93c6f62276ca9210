// The rules that every change has to keep, whichever mutation makes it. If one is broken, nothing
// is saved. Those that a `proved require` names are also proved never to be broken.
part of state

pub State is saved_state.Stored {
  keeps_members = true
  keeps_jobs = true
  staff_role = Role.staff.rank()  // The lowest rank for an export that takes `Staff`.

  fn rules(before: State, after: State, edit tx: saved_state.Tx) {
    State { names, addresses, projects, ledger, archived } = after
    caller = before.addresses.get(tx.user_id)

    only_own_account = names.all_changes(before.names, (id, _, _) => id == tx.user_id)
      and addresses.all_changes(before.addresses, (id, _, _) => id == tx.user_id)
    tx.guard_rule(
      "only staff can set someone else's name or address",
      only_own_account or tx.role >= Role.staff.rank(),
    )

    // An invitation is how staff add one. The admin in the settings is added with that role.
    adds_no_account = addresses.all_changes(before.addresses, (_, was, _) => was is not none)
    tx.guard_rule("only staff add an account", adds_no_account or tx.role >= Role.staff.rank())

    // A place on a team goes by address, so a new one could take over someone else's projects.
    keeps_address = addresses.all_changes(
      before.addresses,
      (_, was, now) => was is none or now is none or was == now,
    )
    tx.guard_rule("an account keeps the address that it confirmed", keeps_address)

    only_own_list = archived.all_changes(before.archived, ((id, user_id), _, now) => {
      user_id == tx.user_id or (now is none and not projects.has(id))
    })

    tx.guard_rule("nobody archives a project for someone else", only_own_list)

    is_permitted = projects.all_changes(before.projects, (_, was, now) => {
      caller is some(address) and may_change(address, opened(was), opened(now))
    })

    kept_permitted = tx.keeps_rule(
      "only a manager changes a project, but an owner may revise a task",
      is_permitted,
    )
    proved require kept_permitted

    is_the_plan = projects.all_changes(before.projects, (_, was, now) => {
      promises_the_plan(tx.now, opened(was), opened(now))
    })

    kept_plan = tx.keeps_rule("a new promise is the plan as it stood, with its launch", is_the_plan)
    proved require kept_plan

    promise_stands = projects.all_changes(
      before.projects,
      (_, was, now) => keeps_promise(opened(was), opened(now)),
    )
    kept_promise = tx.keeps_rule("a promise is never changed or deleted", promise_stands)
    proved require kept_promise

    finished_stay = projects.all_changes(
      before.projects,
      (_, was, now) => keeps_finished(opened(was), opened(now)),
    )
    kept_finished =
      tx.keeps_rule("after the promise, a finished task's dates don't move", finished_stay)
    proved require kept_finished

    ledger_stands = ledger.all_old_rows(before.ledger, _ => false)
    kept_ledger = tx.keeps_rule("an entry is never changed or deleted", ledger_stands)
    proved require kept_ledger

    // The total goes by a row's owner and the screens go by its key, so those have to agree.
    is_next = ledger.all_changes(before.ledger, ((id, number), _, written) => {
      written?.owner == id
        and number == before.ledger.count_under(id) + 1
        and before.project(id)?.promise is not none
    })

    kept_next = tx.keeps_rule(
      "a change adds at most one entry, at the end of a promised project's ledger",
      is_next,
    )
    proved require kept_next

    is_exact = ledger.all_changes(before.ledger, ((id, _), _, written) => {
      records_the_move(opened(written), before.project(id), after.project(id))
    })

    kept_exact =
      tx.keeps_rule("an entry records just how far its change moved the launch", is_exact)
    proved require kept_exact

    in_proportion = ledger.all_changes(before.ledger, ((id, _), _, written) => {
      is_in_proportion(opened(written), before.project(id), after.project(id))
    })

    tx.guard_rule("an entry has no more days than its task grew, shrank or waited", in_proportion)

    is_fair = ledger.all_changes(before.ledger, ((id, _), _, written) => {
      names_the_cause(opened(written), before.project(id), after.project(id))
    })

    tx.guard_rule("an entry names the task that changed, its owner, and just what changed", is_fair)

    is_authentic = ledger.all_changes(before.ledger, ((id, _), _, written) => {
      is_signed(opened(written), caller, tx.now, before.project(id))
    })

    kept_authentic = tx.keeps_rule("an entry says who made the change, and when", is_authentic)
    proved require kept_authentic

    may_take_back = ledger.all_changes(before.ledger, ((id, number), _, written) => {
      opened(written) is some(told) and before.allows_take_back(id, number, told)
    })

    kept_take_back = tx.keeps_rule(
      "a take-back undoes its task's latest revision, once, in time, for its author or a manager",
      may_take_back,
    )
    proved require kept_take_back

    is_recorded = projects.all_changes(before.projects, (id, was, now) => {
      not needs_entry(opened(was), opened(now))
        or ledger.has((id, before.ledger.count_under(id) + 1))
    })

    kept_recorded =
      tx.keeps_rule("a promised schedule doesn't change without an entry", is_recorded)
    proved require kept_recorded

    // The summary counts on this, and an entry can't be mended afterward.
    is_reversible = ledger.all_changes(before.ledger, ((id, _), _, written) => {
      leads_back(opened(written), before.project(id), after.project(id))
    })

    tx.guard_rule("rewinding an entry gives the schedule as it was", is_reversible)

    // These rest on valid.stet. Only the tests that break a rule on purpose skip their proofs.
    if not tx.skips_proof {
      proved require if before.is_sound() { in_proportion }
      proved require if before.is_sound() { is_fair }

      // So no mutation is ever stopped by an invariant about a project's team or tasks.
      proved require if before.is_sound() { after.is_sound() }
    }
  }

  // These are also tested on all the rows that a new release starts with.
  fn invariants(before: State, after: State, edit checks: saved_state.Checks) {
    adds_up = after.ledger.totals_match(
      before.ledger,
      key: row => row.owner,
      amount: days_moved,
      totals: after.projects,
      totals_before: before.projects,
      total: balance,
    )
    kept_sum = checks.keeps_rule("a project's entries add up to its days late", adds_up)
    proved require kept_sum

    // A proof starts from any rows at all, so this excuses one that was already wrong. None is,
    // since a new row has no such excuse, and at a start every row counts as new.
    stays_balanced = after.projects.all_changes(
      before.projects,
      (_, was, now) => opened(now)?.is_balanced() != false or opened(was)?.is_balanced() == false,
    )
    kept_balance =
      checks.keeps_rule("its days late are the launch's distance from its promise", stays_balanced)
    proved require kept_balance

    has_manager = after.all_saved_projects(before, saved => saved.has_manager())
    checks.guard_rule("every project has a manager", has_manager)

    has_owners = after.all_saved_projects(before, saved => saved.has_owners())
    checks.guard_rule("every task has an owner on the team", has_owners)

    is_in_order = after.all_saved_projects(before, saved => plan.is_in_order(saved.tasks))
    checks.guard_rule("every task comes after its prerequisites", is_in_order)

    has_issued_ids = after.all_saved_projects(before, saved => saved.has_issued_ids())
    checks.guard_rule("no task or teammate has an id that's still to be given out", has_issued_ids)

    has_distinct_people = after.all_saved_projects(before, saved => saved.has_distinct_people())
    checks.guard_rule("no two teammates share an id or an address", has_distinct_people)

    // At a start `before` is empty, so this reads every row, whichever release saved it.
    checks.guard_rule(
      "the rows are as the proofs assume",
      before.projects.size() > 0 or (after.has_sound_projects() and after.has_right_totals()),
    )
    proved require if before.is_sound() and checks.have_passed() { after.is_sound() }
    proved require if before.adds_up() and checks.have_passed() { after.adds_up() }
    proved require if before.is_balanced() and checks.have_passed() { after.is_balanced() }
  }
}
