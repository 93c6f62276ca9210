// The plan's timeline, which is drawn a row at a time in a column of its table.
import locale
import ../../share/calendar { Calendar }
import ../../src/forecast { Forecast, ScheduledTask, Span }
import ./drawing
import ./task_status { dates }
import ./today

// The timeline shows the project's first `length` days. The promise runs out after `promised_end`.
pub data Scale { calendar: Calendar, length: Int, promised_end: Int? }

pub fn Scale.new(shown: Forecast) -> Scale {
  promised_end = shown.promised.map(date => shown.calendar.day_of(date) + 1)
  last_end = shown.tasks.map(row => row.span.end).max() else 1
  Scale { calendar: shown.calendar, length: max(last_end, promised_end else 0), promised_end }
}

fn Scale.percent(self, days: Int) -> F64 { drawing.percent(days, @length) }

pub view Axis(scale: Scale) {
  // There are at most six dates, a whole number of weeks apart.
  week = scale.calendar.workweek.size
  step = scale.length.ceil_div(6 * week) * week

  <div class="axis" aria-hidden="true">
    for tick in 0..6 if scale.percent(tick * step) < 88.0 {
      <span style.left="{scale.percent(tick * step)}%">
        {locale.date(scale.calendar.date_of(tick * step), :month_and_day)}
      </span>
    }
  </div>
}

pub view Track(row: ScheduledTask, scale: Scale) {
  live today_day = scale.calendar.day_of(today.date)
  live label = dates(row.span, scale.calendar)
    + if row.promised is some(span) { ", promised {dates(span, scale.calendar)}" } else { "" }

  <div class="track" role="img" aria-label={@label} data-tip={@label}>
    <Bar class="bar" class.controlling={row.slack == 0} span={row.span} scale={scale}/>
    if row.promised is some(span) { <Bar class="as-promised" span={span} scale={scale}/> }
    if scale.promised_end is some(end) {
      <i class="deadline" style.left="{scale.percent(end)}%"></i>
    }
    if 0 <= @today_day < scale.length {
      <i class="today" style.left="{scale.percent(@today_day)}%"></i>
    }
  </div>
}

view Bar(span: Span, scale: Scale, ...i) {
  <i
    style.left="{scale.percent(span.start)}%"
    style.width="{scale.percent(span.end - span.start)}%"
    ...
  ></i>
}

pub view Legend(scale: Scale) {
  <ul class="legend row muted">
    <li><i class="bar controlling"></i>"Controls the launch"</li>
    <li><i class="bar"></i>"Has slack"</li>
    if scale.promised_end is not none {
      <li><i class="as-promised"></i>"As promised"</li>
      <li><i class="deadline"></i>"Promised launch"</li>
    }
    <li><i class="today"></i>"Today"</li>
  </ul>
}
