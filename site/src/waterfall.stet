// A chart that walks from the promise to the forecast, one slip or recovery at a time.
import locale
import time { Date }
import ../../share/wording
import ../../src/line { Line }
import ./drawing { percent }
import ./today

type Kind = total | lost | won

// One column, which goes `from` one number of days late `to` another.
data Step { kind: Kind, label: Text, note: Text, tip: Text? = none, from: Int = 0, to: Int }

fn Step.new(line: Line) -> Step {
  preface = if line.change.takes_back() is none { "" } else { "What's left after a take-back. " }
  Step {
    kind: if line.moved > 0 { :lost } else { :won },
    label: line.title,
    note: "Logged {locale.moment_date(line.at, :month_and_day)}",
    tip: "{preface}{line.change.describe()}. {line.reason}",
    from: line.days_late - line.moved,
    to: line.days_late,
  }
}

fn total(label: Str, note: Str, to: Int) -> Step { Step { kind: :total, label, note, to } }

fn steps(moves: [Line], launch: Date, promised: Date) -> List<Step> {
  latest = moves.map(line => Step(line))
  earlier = latest.first()?.from else 0
  var found: List<Step> = [total("Promise", today.short_date(promised), 0)]
  if earlier != 0 { found.push(total("Earlier moves", "In the ledger", earlier)) }
  found.extend(latest)
  found.push(total("Forecast", today.short_date(launch), latest.last()?.to else 0))
  found
}

pub view Waterfall(moves: [Line], launch: Date, promised: Date) {
  live columns = steps(moves, launch, promised)
  live low = @columns.map(step => step.to).min() else 0
  live high = @columns.map(step => step.to).max() else 0

  <section>
    <h2>"How the launch moved"</h2>
    <div class="scroll-hint" style.--columns={@columns.size} aria-hidden="true">
      <p>"← Scroll back for earlier moves"</p>
    </div>
    <div class="scroller" tabindex="0" role="group" aria-label="The latest moves, oldest first">
      <ol class="waterfall">
        for i, step in @columns key i { <Column step={step} low={@low} range={@high - @low}/> }
      </ol>
    </div>
  </section>
}

view Column(step: Step, low: Int, range: Int) {
  <li data-tip={step.tip}>
    <div class="plot">
      <i class="level" style.bottom="{percent(-low, range)}%"></i>
      <i class="joint" style.bottom="{percent(step.to - low, range)}%"></i>
      <div
        class="step {step.kind.name}"
        style.bottom="{percent(min(step.from, step.to) - low, range)}%"
        style.height="{percent((step.to - step.from).abs(), range)}%"
      >
        <b>{wording.signed(step.to - step.from)}</b>
      </div>
    </div>
    <small>{step.note}</small>
    <span class="label">{step.label}</span>
  </li>
}
