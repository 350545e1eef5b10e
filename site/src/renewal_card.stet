// The terms on which a manager can renew a lapsed promise.
import calls
import icons { Icon }
import locale
import ../../share/money { pesos }
import ../../src/renewals { Renewal }

pub view RenewalCard(renewal: Renewal) {
  live decision = calls.deciding_on(renewal)

  <article class="card stack" id="renewal">
    <h2>"Renew this promise"</h2>
    if renewal.cost is some(cost) {
      <p>
        "It would cost "<b>{pesos(cost)}</b>
        " of this month's budget, and its old cost would go back to the month that bore it."
      </p>
      <p><b>"New last day: {locale.date(renewal.last_day)}"</b>". Tell the guest."</p>
      <div>
        <button class="primary" on.click={await Server.renewals.renew(@decision.seen)}>
          <Icon name={icons.refresh_cw}/>"Renew it"
        </button>
      </div>
    } else {
      <p>"This gesture is no longer offered, so it can't be renewed."</p>
    }
  </article>
}
