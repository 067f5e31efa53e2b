// Every notice on the line. Dispatchers post and withdraw them here, and change a delay's minutes.
import icons { Icon }
import widgets/dialog
import ../../share/line { Line }
import ../../share/notice { Notice }
import ../../src/account
import ../../src/notices
import ../../src/piers
import ./layout { Shell }
import ./minutes_form { MinutesForm }
import ./notice_card { NoticeCard }
import ./notice_form { NoticeForm }
import ./wording

view BoardScreen() at "/notices" in Shell {
  live line = await Server.piers.whole_line()
  live board = await Server.notices.board()
  live is_dispatcher = await Server.account.is_dispatcher()
  var is_posting = false

  // This is a copy, so that its form stays open if someone else changes or withdraws the delay.
  var changing: Notice? = none

  <title>"Notices"</title>
  <header>
    <hgroup><h1>"Notices"</h1><p>"The whole line on {wording.day_text(@board.today)}"</p></hgroup>
    if @is_dispatcher {
      <button class="primary" on.click={@is_posting = true}>
        <Icon name={icons.megaphone}/>"Post a notice"
      </button>
    }
  </header>
  if @is_posting {
    <NoticeForm line={@line} today={@board.today} on.close={@is_posting = false}/>
  }
  if @changing is some(notice) {
    <MinutesForm line={@line} notice={notice} on.close={@changing = none}/>
  }
  <div class="columns">
    <div class="wide stack sections">
      <section id="current">
        <h2>"Today"</h2>
        if @board.current.is_empty() { <p class="empty">"There are no notices for today."</p> }
        <StandingNotices
          line={@line}
          standing={@board.current}
          is_dispatcher={@is_dispatcher}
          on.change_minutes={@changing = value}
        />
      </section>
      if not @board.upcoming.is_empty() {
        <section id="upcoming">
          <h2>"Coming up"</h2>
          <StandingNotices
            line={@line}
            standing={@board.upcoming}
            is_dispatcher={@is_dispatcher}
            on.change_minutes={@changing = value}
          />
        </section>
      }
      if not @board.past.is_empty() {
        <details id="past">
          <summary>"Ended or withdrawn"</summary>
          <ul class="list">
            for notice in @board.past {
              <NoticeCard line={@line} notice={notice}>
                <span class="badge">
                  if notice.withdrawn_at is none {
                    "Ended"
                  } else if @board.replaced.has(notice.number) {
                    "Replaced"
                  } else {
                    "Withdrawn"
                  }
                </span>
                if @is_dispatcher and notice.is_in_play(@board.today) {
                  <WithdrawButton line={@line} notice={notice}/>
                }
              </NoticeCard>
            }
          </ul>
        </details>
      }
    </div>
    if not @line.piers.is_empty() {
      <div><PiersToday line={@line} current={@board.current}/></div>
    }
  </div>
}

view StandingNotices(
  line: Line,
  standing: [Notice],
  is_dispatcher: Bool,
  on.change_minutes: Notice,
) {
  <ul class="list">
    for notice in standing {
      <NoticeCard line={line} notice={notice}>
        if is_dispatcher {
          <span class="row">
            if notice.effect is :delay(_) {
              <button
                class="small"
                aria-label="Change minutes of notice {notice.number}"
                on.click={on.change_minutes(notice)}
              >
                "Change minutes"
              </button>
            }
            <WithdrawButton line={line} notice={notice}/>
          </span>
        }
      </NoticeCard>
    }
  </ul>
}

view WithdrawButton(line: Line, notice: Notice) {
  action withdraw() {
    skip if running

    detail = "{wording.headline(line, notice.effect)}. Every journey will be replayed without it."
    if await dialog.confirm("Withdraw notice {notice.number}?", detail, accept: "Withdraw") {
      await Server.notices.withdraw(notice.number)
    }
  }

  <button class="small" aria-label="Withdraw notice {notice.number}" on.click={withdraw()}>
    "Withdraw"
  </button>
}

view PiersToday(line: Line, current: [Notice]) {
  <section class="card stack">
    <h2>"Piers today"</h2>
    <ol class="piers">
      for pier in line.piers {
        closures = current.filter_map(
          it => if it.effect is :closure(closure) and closure.pier == pier.id {
            copy closure
          } else {
            none
          }
        )
        <li class.closed={not closures.is_empty()}>
          <span>{pier.name}</span>
          for i, closure in closures key i {
            <span class="badge danger">"Closed {wording.hours_text(closure.hours)}"</span>
          }
        </li>
      }
    </ol>
  </section>
}
