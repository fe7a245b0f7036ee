// One chore on the list, with its hours, its qualifications and who does it.
import icons { Icon }
import widgets/menus
import ../catalog/duties { Qualification }
import ../plan
import ../rules/chores { Chore, Who }
import ../rules/hours { Hours, WeeklyHours, figure, max_weekly_hours, read_hours }

const step: Hours = 0.5

pub view ChoreRow(chore: Chore) {
  live label = chore.duty.label

  <li class="chore" class.picked={plan.last_pick?.duty == chore.duty} data-area={chore.duty.area}>
    <div class="chore-name">
      <span>
        {@label}
        if plan.costly?.chore.duty == chore.duty {
          <span class="raises-pay" role="img" aria-label="Raises the pay" data-tip="Raises the pay">
            <Icon name={icons.trending_up}/>
          </span>
        }
      </span>
      for needed in chore.needs() { <small class="needs">"Needs {needed.with_article}"</small> }
      <WhoMenu chore={chore}/>
    </div>
    <HoursField label={@label} hours={chore.hours} on.change={plan.set_hours(chore.duty, value)}/>
    <QualificationMenu chore={chore}/>
    <button
      class="ghost icon small"
      aria-label="Remove {@label}"
      data-tip="Remove"
      on.click={plan.remove(chore.duty)}
    >
      <Icon name={icons.x}/>
    </button>
  </li>
}

view WhoMenu(chore: Chore) {
  <div class="doer" class.chosen={chore.who != :undecided}>
    <menus.Select class="plain" aria-label="Who does it: {chore.duty.label}">
      view label() { {chore.who.label} }
      for who in Who.all {
        <menus.Option selected={who == chore.who} on.click={plan.set_who(chore.duty, who)}>
          {who.label}
        </menus.Option>
      }
    </menus.Select>
  </div>
}

view HoursField(label: Str, hours: WeeklyHours, on.change: WeeklyHours) {
  // The entry that was turned down, and the hours that stayed. It's explained until those change.
  var refused: (Text, Hours)? = none
  live fewer = WeeklyHours.of(hours - step)
  live more = WeeklyHours.of(hours + step)

  fn propose(proposed: WeeklyHours?) {
    @refused = none
    on.change(proposed else return)
  }

  fn enter(text: Str) {
    entered = WeeklyHours.of(read_hours(text) else 0)
    propose(entered)
    if entered is none { @refused = (text, hours) }
  }

  <div class="stepper">
    <button
      type="button"
      class="plain"
      aria-label="Fewer hours: {label}"
      disabled={@fewer is none}
      on.click={propose(@fewer)}
    >
      <Icon name={icons.minus}/>
    </button>
    <input
      aria-label="Hours a week: {label}"
      inputmode="decimal"
      value={figure(hours)}
      on.change={enter(value)}
    />
    <button
      type="button"
      class="plain"
      aria-label="More hours: {label}"
      disabled={@more is none}
      on.click={propose(@more)}
    >
      <Icon name={icons.plus}/>
    </button>
  </div>
  if @refused is some((text, kept)) and kept == hours {
    <p class="problem" role="alert">
      if not text.is_blank() { "“{text}” won't do. " }
      "Enter hours from 0.01 to {figure(max_weekly_hours)}, such as 2 or 1.5."
    </p>
  }
}

view QualificationMenu(chore: Chore) {
  <menus.Menu
    class="ghost icon small"
    aria-label="Qualification: {chore.duty.label}"
    data-tip="Ask for a qualification"
  >
    view label() { <Icon name={icons.award}/> }
    <menus.RadioItem
      checked={chore.also_needs is none}
      on.click={plan.set_also_needs(chore.duty, none)}
    >
      if chore.duty.needs is some(always) {
        "Only {always.with_article}"
      } else {
        "No qualification"
      }
    </menus.RadioItem>
    for extra in Qualification.all if chore.duty.needs != extra {
      <menus.RadioItem
        checked={chore.also_needs == extra}
        on.click={plan.set_also_needs(chore.duty, extra)}
      >
        if chore.duty.needs is none { {extra.label} } else { "And {extra.with_article}" }
      </menus.RadioItem>
    }
  </menus.Menu>
}
