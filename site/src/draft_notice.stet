// Says that a plan is still a draft, and lets a manager fix it as the promise.
import calls
import locale
import time { Date }
import widgets/dialog
import widgets/toasts
import ../../src/forecast { Forecast }
import ../../src/projects { Proposal }
import ./shown_plan { tasks_of }

pub view DraftNotice(project_id: Str, shown: Forecast, may_manage: Bool) {
  live decision = calls.deciding_on(Proposal {
    calendar: shown.calendar,
    launch: shown.launch,
    tasks: tasks_of(shown),
  })

  if shown.promised is none and shown.launch is some(launch) {
    <div class="card row draft-notice">
      <p>
        <b>"This plan is a draft. It would launch on {locale.date(launch)}."</b>
        <small class="muted">"The ledger opens once the manager fixes it as the promise."</small>
      </p>
      if may_manage {
        <button
          class="primary end"
          on.click={
            if await confirm_promise(launch) {
              await Server.projects.promise(project_id, @decision.seen)
              toasts.show("The promise is fixed, and the ledger is open.", kind: :success)
            }
          }
        >
          "Fix as the promise"
        </button>
      }
    </div>
  }
}

fn confirm_promise(launch: Date) -> Bool {
  await dialog.confirm(
    "Promise a launch on {locale.date(launch, :full)}?",
    "This can't be undone. From now on, every change to the schedule is recorded against this date.",
    accept: "Promise it",
  )
}
