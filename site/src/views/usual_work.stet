// What an occupation usually does, and how much of that the owner would offer.
import icons { Icon }
import ../plan
import ../rules/chores { Chore }
import ../rules/fit { Fit }
import ../rules/obstacles { obstacle }
import ../rules/occupations { Share }
import ../on_show

pub view UsualWork(fit: Fit) {
  <div>
    <p class="lead">
      if plan.list.chores.is_empty() {
        "This is how their week usually goes. Add anything that you'd hand over."
      } else {
        "You'd offer "
        <b>"{fit.offered_percent}%"</b>
        " of their usual work. The more of it you offer, the more the title means what applicants expect."
      }
    </p>
    <ul class="usual" tabindex="-1">
      for share in fit.occupation.usual_work key share.duty { <UsualDuty fit={fit} share={share}/> }
    </ul>
  </div>
}

view UsualDuty(fit: Fit, share: Share) {
  fn add() { on_show.keep_title_through(() => plan.add(share.duty)) }

  duty = share.duty
  largest: Int = fit.occupation.usual_work.map(it => it.percent).max() else 100
  chore = plan.list.find(duty) else Chore.usual(duty)

  <li data-area={duty.area} class.offered={fit.offers(duty)}>
    <span class="name">{duty.label}</span>
    <span class="bar"><span style.width="{Int(share.percent) * 100 / largest}%"></span></span>
    <span class="percent">"{share.percent}%"</span>
    if fit.offers(duty) {
      <span class="state success"><Icon name={icons.check}/>"Offered"</span>
    } else if obstacle(fit.occupation, chore) is some(it) {
      <span class="state {if it == :unqualified { "unqualified" } else { "taken" }}">
        {it.label}
      </span>
    } else {
      <button class="ghost small state" aria-label="Add {duty.label}" on.click={add()}>
        <Icon name={icons.plus}/>"Add"
      </button>
    }
  </li>
}
