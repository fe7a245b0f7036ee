// Every duty by its area, for an owner who'd rather tick chores than think of them.
import widgets/dialog { Dialog }
import ../catalog/duties { Area, Duty }
import ../plan

pub view DutyBrowser(on.close) {
  <Dialog class="browser" aria-labelledby="browser-heading" on.close={on.close()}>
    <h2 id="browser-heading">"Tick what you'd hand over"</h2>
    <div class="areas">
      for area in Area.all {
        <fieldset data-area={area}>
          <legend class="dot">{area.label}</legend>
          for duty in Duty.all if duty.area == area { <Choice duty={duty}/> }
        </fieldset>
      }
    </div>
    <footer>
      <p role="status">{plan.own_list.summary()}</p>
      <button class="primary" on.click={on.close()}>"Done"</button>
    </footer>
  </Dialog>
}

view Choice(duty: Duty) {
  <label>
    <input
      type="checkbox"
      checked={plan.own_list.has(duty)}
      on.change={if checked { plan.add(duty) } else { plan.remove(duty) }}
    />
    {duty.label}
  </label>
}
