// The field that finds a duty by everyday words, and adds it to the list.
import icons { Icon }
import widgets/combobox { Combobox }
import ../plan
import ../rules/search { Found, search }

const max_suggestions = 7

pub view DutySearch() {
  var query = ""
  live results = search(@query)

  fn pick(found: Found) {
    plan.add(found.duty)
    @query = ""
  }

  <div class="search">
    <Icon name={icons.search}/>
    <Combobox
      id="search"
      aria-label="Find a chore"
      placeholder="Try “mop”, “the till” or “Instagram”"
      mode={:auto_highlight}
      text={@query}
      options={@results[..min(max_suggestions, @results.size)]}
      no_options="No duty matches. Try other words, or browse them all."
      on.input={@query = value}
      on.pick={pick(value)}
    >
      view row(found) { <Suggestion found={found}/> }
    </Combobox>
  </div>
}

view Suggestion(found: Found) {
  <span class="suggestion" data-area={found.duty.area}>
    <span>
      <strong>{found.duty.label}</strong>
      if found.wording != found.duty.label { <small>"“{found.wording}”"</small> }
    </span>
    if plan.own_list.has(found.duty) { <span class="badge">"On your list"</span> }
  </span>
}
