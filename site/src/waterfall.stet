// A chart that walks from the promise to the forecast, one slip or recovery at a time.
import locale
import time { Date }
import ../../share/wording
import ../../src/ledger { Line }
import ./drawing { percent }
import ./today

// One column, which goes `from` one number of days late `to` another.
data Step { label: Text, note: Text, tip: Text, from: Int, to: Int, is_sum: Bool = false }

fn steps(moves: [Line], launch: Date) -> List<Step> {
  first = moves.first() else return []
  last = moves[moves.size - 1]
  var found = List<Step>()
  earlier = first.days_late - first.moved
  if earlier != 0 {
    found.push(Step {
      label: "Earlier",
      note: "In the ledger",
      tip: "All the moves before these",
      from: 0,
      to: earlier,
      is_sum: true,
    })
  }

  for line in moves {
    found.push(Step {
      label: line.title,
      note: "Logged {locale.moment_date(line.at, :month_and_day)}",
      tip: "{line.change.describe()}. {line.reason}",
      from: line.days_late - line.moved,
      to: line.days_late,
    })
  }

  note = today.short_date(launch)
  found.push(Step {
    label: "Forecast",
    note,
    tip: "All the moves together",
    from: 0,
    to: last.days_late,
    is_sum: true,
  })

  found
}

pub view Waterfall(moves: [Line], launch: Date, promised: Date) {
  live columns = steps(moves, launch)
  live low = min(0, @columns.map(step => step.to).min() else 0)
  live range = max(0, @columns.map(step => step.to).max() else 0) - @low

  <section>
    <h2>"How the launch moved"</h2>
    <div class="scroller" tabindex="0" role="group" aria-label="The latest moves, oldest first">
      <ol class="waterfall">
        <li>
          <div class="plot"><i class="start" style.bottom="{percent(-@low, @range)}%"></i></div>
          <small>{today.short_date(promised)}</small>
          <span class="label">"Promise"</span>
        </li>
        for i, step in @columns key i {
          moved = step.to - step.from
          <li data-tip={step.tip}>
            <div class="plot">
              <i class="level" style.bottom="{percent(-@low, @range)}%"></i>
              <i
                class="joint"
                style.bottom="{percent((if i + 1 == @columns.size { step.to } else { step.from }) - @low, @range)}%"
              ></i>
              <div
                class={
                  if step.is_sum {
                    "step sum"
                  } else if moved > 0 {
                    "step lost"
                  } else {
                    "step won"
                  }
                }
                style.bottom="{percent(min(step.from, step.to) - @low, @range)}%"
                style.height="{percent(moved.abs(), @range)}%"
              >
                <b>{wording.signed(moved)}</b>
              </div>
            </div>
            <small>{step.note}</small>
            <span class="label">{step.label}</span>
          </li>
        }
      </ol>
    </div>
  </section>
}
