// Tells someone that their account was disabled, until they dismiss it.
import icons { Icon }
import locale
import ../../src/my_notice { Notice }

pub view DisablingNotice(notice: Notice) {
  if notice.disablings.is_empty() { return }

  <div class="alert warning disablings" role="status">
    <Icon name={icons.shield_alert}/>
    <div>
      <strong>"Your account was disabled for a time"</strong>
      <ul>
        for i, disabling in notice.disablings key i {
          <li>"On {locale.moment_date(disabling.at)}, by {disabling.admin_email}"</li>
        }
      </ul>
      <p>"This can be used to test who is behind an alias, by seeing which ones go quiet."</p>
      <button on.click={await Server.my_notice.dismiss(notice.total)}>"Dismiss notice"</button>
    </div>
  </div>
}
