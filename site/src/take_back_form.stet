// The button and the form that take back a mistyped revision.
import widgets/toasts
import ../../share/wording
import ../../src/forecast { Forecast }
import ../../src/line { Line }
import ../../src/take_backs
import ./impact { Impact, ReasonField }
import ./layout { FormDialog }
import ./revision_form { with_length }

// It goes when its time is up, even in a tab that's left open.
pub view TakeBackButton(until: Moment, on.click) {
  var now = Clock.now()

  task follow_clock {
    while @now < until {
      await sleep(min(1m, until - @now))
      @now = Clock.now()
    }
  }

  if @now < until {
    <button class="small" on.click={on.click()}>"Take back"</button>
  }
}

pub view TakeBackDialog(
  project_id: Str,
  revision: Line,
  is_latest: Bool,
  shown: Forecast,
  on.close,
) {
  :revised(restored, mistyped) = revision.change else panic("only a revision is offered")

  <FormDialog label="Take back a revision" on.close={on.close()}>
    <form
      on.submit={
        _ = await Server.take_backs.take_back(project_id, revision.number, form)
        toasts.show("The revision has been taken back.")
        on.close()
      }
    >
      <h2>"Take back this revision?"</h2>
      <p>
        "Its length goes back from {mistyped} to {wording.days(restored)}. The ledger keeps the revision, marked as taken back."
      </p>
      if is_latest {
        <Impact
          shown={shown}
          proposed={with_length(shown, revision.task_id, restored)}
          task_id={revision.task_id}
          taken_back={revision.moved}
        />
      } else {
        <p class="alert warning">"This task has a newer entry now, so it's too late."</p>
      }
      <ReasonField/>
      <footer>
        <button type="button" on.click={on.close()}>"Cancel"</button>
        <button class="primary">"Take it back"</button>
      </footer>
    </form>
  </FormDialog>
}
