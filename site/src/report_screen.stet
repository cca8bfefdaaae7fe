// Where anyone reports a defect. It's meant to be quick on a phone, just after a shift.
import router
import text_search
import widgets/combobox { Option }
import widgets/toasts
import ../../share/condition { Severity }
import ../../src/cards { SetCard }
import ../../src/reports
import ./layout { Shell }
import ./parts { DefectList, effect_text }

// A link from a set's own screen passes its id as `set`.
view ReportScreen(set: Text? = none) at "/report" in Shell {
  live all_sets = await Server.cards.list()
  live in_service = @all_sets.filter(card => card.status is not :retired)
  live linked = @in_service.first_where(card => card.id == set)
  var typed: Text? = none
  live chosen = if @typed is some(typed) { with_number(@in_service, typed) } else { @linked }

  <title>"Report a defect"</title>

  // allow(unchecked-edit): A link only suggests the set, and a report replaces nothing.
  <form
    class="report"
    on.submit={
      number = Text(@chosen?.number else "The set")
      effect = await Server.reports.add(form)
      toasts.show("{number} is reported. {effect_text(effect)}.", kind: :success)
      router.push("/")
    }
  >
    <h1>"Report a defect"</h1>
    <SetPicker sets={@in_service} initial={@linked} on.type={@typed = value}/>
    if @chosen is some(card) { <KnownDefects card={card}/> }
    <fieldset name="severity">
      <legend>"Could it go underground as it is?"</legend>
      <SeverityChoice severity={:unusable} answer="No. It stops counting at once."/>
      <SeverityChoice severity={:minor} answer="Yes. It counts until a mechanic takes it."/>
    </fieldset>
    <div>
      <label>"What's wrong?" <textarea name="description" rows="3" required></textarea></label>
    </div>
    <footer><button class="primary">"Send report"</button></footer>
  </form>
}

fn with_number(sets: [SetCard], typed: Str) -> SetCard? {
  sets.first_where(card => text_search.equals_no_case(card.number, typed.trim()))
}

fn option(card: SetCard) -> Option { Option { value: card.id, label: card.number } }

view SetPicker(sets: List<SetCard>, initial: SetCard?, on.type: Text) {
  var search = ""
  live matches = sets.filter(card => text_search.contains(card.number, @search.trim()))

  <div class="picker">
    <label for="set-number">"Set number"</label>
    <combobox.SearchableSelect
      id="set-number"
      name="set_id"
      options={@matches.map(option)}
      initial={initial.map(option)}
      no_options="No set has that number."
      not_an_option="Choose a set from the list."
      autocapitalize="characters"
      required
      on.search={
        @search = value
        on.type(value)
      }
      on.change={on.type(value)}
    />
  </div>
}

// Lets the reporter check that it's the right set, and see what the workshop knows already.
view KnownDefects(card: SetCard) {
  <div class="known stack">
    <p>
      <strong>"{card.number}, {card.model}"</strong>
      <span class="muted">" · {card.status.label}"</span>
    </p>
    <DefectList defects={card.defects}/>
  </div>
}

// Neither is chosen at first, so that nobody sends the wrong one by default.
view SeverityChoice(severity: Severity, answer: Str) {
  <label class="choice {severity.name}">
    <input type="radio" name="severity" value={severity} aria-label={severity.label} required/>
    <span><strong>{severity.label}</strong> <small>{answer}</small></span>
  </label>
}
