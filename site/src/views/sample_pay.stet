// What the job might cost, for the hours that it covers.
import ../rules/fit { Fit }
import ../rules/hours { in_words }
import ../rules/money { price }

pub view SamplePay(fit: Fit) {
  pay = fit.occupation.pay

  <dl class="pay">
    <div>
      <dt>"Sample pay"</dt>
      <dd class="amount">"{price(pay.typical)}/h"</dd>
      <dd>"{price(pay.low)} to {price(pay.high)}"</dd>
    </div>
    if fit.covered_hours > 0 {
      <div class="weekly">
        <dt>"A week"</dt>
        <dd class="amount">{price(fit.weekly_pay())}</dd>
        <dd>"for {in_words(fit.covered_hours)}"</dd>
      </div>
      <div class="yearly">
        <dt>"A year"</dt>
        <dd class="amount">{price(fit.yearly_pay())}</dd>
        <dd>"in wages alone"</dd>
      </div>
    }
  </dl>
}
