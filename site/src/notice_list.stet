// What coaches and other families have changed, until a parent has seen it.
import calls
import icons { Icon }
import ../../src/notices { ShownNotice }

pub view NoticeList(listed: [ShownNotice]) {
  if not listed.is_empty() {
    <ul class="news" aria-label="What has changed">
      for notice in listed key "{notice.match_id} {notice.topic}" { <NoticeRow notice={notice}/> }
    </ul>
  }
}

view NoticeRow(notice: ShownNotice) {
  // New words stop the next press. A new day doesn't, since it only changes where the link leads.
  var first_day = notice.day
  live decision = calls.deciding_on(ShownNotice { ..notice, day: @first_day })

  <li>
    <Icon name={icons.bell}/>
    <a href="/?day={notice.day}">{notice.text}</a>
    <button
      class="ghost small"
      aria-label="Dismiss: {notice.text}"
      on.click={await Server.notices.dismiss(@decision.seen)}
    >
      "Got it"
    </button>
  </li>
}
