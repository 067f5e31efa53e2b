// The form that changes a delay's minutes.
import widgets/toasts
import ../../share/line { Line }
import ../../share/notice { Notice }
import ../../src/notices
import ./forms { FormButtons, FormDialog }
import ./layout { Field }
import ./notice_card { NoticeCard }

pub view MinutesForm(line: Line, notice: Notice, on.close) {
  :delay(delay) = notice.effect else return

  <FormDialog title="Change minutes" on.close={on.close()}>
    <form
      key={notice.number}
      on.submit={
        // allow(unchecked-edit): any other change withdraws this number, and the call is refused.
        number = await Server.notices.change_minutes(notice.number, form)
        toasts.show("Notice {number} has replaced notice {notice.number}.", kind: :success)
        on.close()
      }
    >
      <ul class="list"><NoticeCard line={line} notice={notice}/></ul>
      <Field
        label="Minutes late"
        hint="The whole delay, in place of the old figure"
        name="minutes"
        type="number"
        value={delay.minutes}
        required
      />
      <FormButtons on.cancel={on.close()}/>
    </form>
  </FormDialog>
}
