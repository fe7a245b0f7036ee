// The drafted duty list, to copy or download.
import browser
import icons { Icon }
import widgets/toasts
import ../plan
import ../rules/draft { Draft }
import ../rules/fit { Fit }

pub view DutyList(fit: Fit) {
  live drafted = Draft.of(fit, plan.shop_name)

  if fit.covered.is_empty() {
    <p class="empty">"This job covers none of your chores, so there's nothing to put in an ad."</p>
    return
  }

  <div class="stack">
    <div class="controls">
      <label>
        "Your shop's name"
        <input maxlength="80" value={plan.shop_name} on.input={plan.set_shop_name(value)}/>
      </label>
      <button class="primary" on.click={copy_text(@drafted.plain_text())}>
        <Icon name={icons.copy_icon}/>"Copy"
      </button>
      <button on.click={Files.download(File([@drafted.plain_text()], "duty-list.txt"))}>
        <Icon name={icons.download}/>"Download"
      </button>
    </div>
    <article class="draft" aria-label="Draft">
      <h4>{@drafted.headline}</h4>
      <p class="terms">{@drafted.terms}</p>
      for section in @drafted.sections key section.heading {
        <h5>{section.heading}</h5>
        <ul>
          for line in section.lines key line.words {
            <li>
              {line.words}
              if line.time is some(time) { " " <span class="time">"({time})"</span> }
            </li>
          }
        </ul>
      }
    </article>
  </div>
}

action copy_text(text: Text) {
  skip if running

  if await Clipboard.write(text) {
    toasts.show("Copied. Paste it into your ad.", kind: :success)
  } else {
    toasts.show("This browser wouldn't copy it. Download it instead.", kind: :error)
  }
}
