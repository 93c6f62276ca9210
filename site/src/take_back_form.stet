// The form that takes back a mistyped revision.
import locale
import time { Date }
import widgets/toasts
import ../../share/wording
import ../../src/forecast { Forecast }
import ../../src/line { Line }
import ../../src/take_backs
import ./impact { NewDates }
import ./layout { FormDialog, ReasonField }
import ./preview
import ./shown_plan { with_length }

pub view TakeBackDialog(
  project_id: Str,
  revision: Line,
  is_latest: Bool,
  shown: Forecast,
  on.close,
) {
  :revised(restored, mistyped) = revision.change else panic("only a revision is offered")

  <FormDialog label="Take back a revision" on.close={on.close()}>
    <form
      on.submit={
        _ = await Server.take_backs.take_back(project_id, revision.number, form)
        toasts.show("The revision has been taken back.")
        on.close()
      }
    >
      <h2>"Take back this revision?"</h2>
      <p>
        "Its length goes back from {mistyped} to {wording.days(restored)}. The ledger keeps the revision, marked as taken back."
      </p>
      if is_latest {
        proposed = with_length(shown, revision.task_id, restored)
        <div class="impact" role="status">
          if preview.of(shown, proposed, revision.task_id) is some(foreseen) {
            <NewDates foreseen={foreseen} calendar={shown.calendar}/>
            if foreseen.outcome is :recorded(moved) {
              <Refund launch={foreseen.launch} moved={moved} charged={revision.moved}/>
            }
          }
        </div>
      } else {
        <p class="alert warning">"This task has a newer entry now, so it's too late."</p>
      }
      <ReasonField/>
      <footer>
        <button type="button" on.click={on.close()}>"Cancel"</button>
        <button class="primary">"Take it back"</button>
      </footer>
    </form>
  </FormDialog>
}

// A take-back isn't a slip or a recovery, so this speaks of days only if they wouldn't cancel those
// that the revision was `charged`.
view Refund(launch: Date, moved: Int, charged: Int) {
  verb = if moved == 0 { "stay on" } else { "move to" }

  <p class="alert">"The launch would {verb} {locale.date(launch)}."</p>
  if charged + moved != 0 {
    <p class="alert warning">
      "The ledger has {wording.signed_days(charged)} for this revision. Other tasks have changed since, so taking it back would record {wording.signed_days(moved)}."
    </p>
  }
}
