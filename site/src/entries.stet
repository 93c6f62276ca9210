// The ledger's entries, as the screens show them.
import locale
import ../../share/wording
import ../../src/line { Line }

// The look's class for days lost or won back.
pub fn tone(days: Int) -> Literal {
  if days > 0 { "danger" } else if days < 0 { "success" } else { "neutral" }
}

pub view Move(days: Int) {
  <span class="badge move {tone(days)}">
    if days == 0 { "No move" } else { "{wording.signed_days(days)}" }
  </span>
}

// How every screen names an entry's author. A name can be borrowed, but an address can't.
pub fn byline(line: Line) -> Text {
  if line.is_author_on_team { line.author } else { "{line.author} ({line.author_email})" }
}

// How every list, and the download, describes an entry and marks one that was taken back.
pub fn what_changed(line: Line) -> Text {
  if line.is_taken_back { "{line.change.describe()} (taken back)" } else { line.change.describe() }
}

// Shows the newest first, with the children beside it.
pub view EntryList(lines: [Line], has_titles: Bool, children: view()) {
  <ul class="list entries">
    for line in lines.reversed() {
      <li>
        <div>
          if has_titles {
            <b>{line.title}</b> " · {what_changed(line)}"
          } else {
            <b>{what_changed(line)}</b>
          }
          <p>{line.reason}</p>
          <small>
            // Its take-back names it by number.
            if line.is_taken_back { "#{line.number} · " }
            "{byline(line)} · {locale.moment_date(line.at)}"
          </small>
        </div>
        <div class="entry-end">
          <Move days={line.moved}/>
          if line.number == lines.last()?.number { children() }
        </div>
      </li>
    }
  </ul>
}
