// One notice, as it's shown on the board and under a journey.
import icons { Icon }
import ../../share/line { Line }
import ../../share/notice { Notice }
import ./wording

// `children` is drawn at its end, for a button or a badge.
pub view NoticeCard(line: Line, notice: Notice, children: view()) {
  <li class="notice">
    match notice.effect {
      :closure(_) => <span class="sign"><Icon name={icons.construction}/></span>
      :cancellation(_) => <span class="sign"><Icon name={icons.ban}/></span>
      :delay(_) => <span class="sign delay"><Icon name={icons.clock}/></span>
    }
    <div>
      <strong>{wording.headline(line, notice.effect)}</strong>
      if not notice.reason.is_blank() { <p>{notice.reason}</p> }
      <small class="muted">"Notice {notice.number} · {wording.dates_text(notice.dates)}"</small>
      if notice.replaces?.eve_minutes is some(minutes)
          and notice.dates.first.plus_days(-1) is some(eve) {
        <small class="muted">
          "It was {minutes} min for boats that set out on {wording.day_text(eve)}."
        </small>
      }
    </div>
    children()
  </li>
}
