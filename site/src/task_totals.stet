// What each task has cost the launch, and what it has won back.
import ../../share/wording
import ../../src/overview { TaskTotal }
import ./drawing { percent }
import ./entries { tone }

pub view TaskTotals(project_id: Str, totals: [TaskTotal]) {
  live most_won = totals.map(total => total.won_back).max() else 0
  live range = @most_won + (totals.map(total => total.lost).max() else 0)

  <section>
    <hgroup>
      <h2>"Where the days went"</h2>
      <p>"A delay that left the launch unmoved counts for nothing here."</p>
    </hgroup>
    if totals.is_empty() {
      <p class="empty">"No task has moved the launch."</p>
    } else {
      <ul class="list totals">
        for total in totals {
          <li>
            <div>
              if total.is_dropped {
                <span class="title">"{total.title} (dropped)"</span>
              } else {
                <a class="title" href="/projects/{project_id}/plan/{total.task_id}">
                  {total.title}
                </a>
              }
              <small>{breakdown(total)}</small>
            </div>

            // The first part is a gap, which gives every row's bars the same middle.
            <span class="bars" aria-hidden="true">
              <i style.width="{percent(@most_won - total.won_back, @range)}%"></i>
              <i class="won" style.width="{percent(total.won_back, @range)}%"></i>
              <i class="lost" style.width="{percent(total.lost, @range)}%"></i>
            </span>
            <Net days={total.lost - total.won_back}/>
          </li>
        }
        <li class="sum">
          <div>"Distance from the promise"</div>
          <Net days={totals.sum(total => total.lost - total.won_back)}/>
        </li>
      </ul>
    }
  </section>
}

view Net(days: Int) {
  <b class="net number {tone(days)}">{wording.signed(days)}</b>
}

fn breakdown(total: TaskTotal) -> Text {
  match (total.lost, total.won_back) {
    (lost, 0) => "Lost {lost}"
    (0, won_back) => "Won back {won_back}"
    (lost, won_back) => "Lost {lost}, won back {won_back}"
  }
}
