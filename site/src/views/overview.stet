// The first screen: a customer's question, and how each family is doing.
import icons { Icon }
import ../rules/family { Family, Standing }
import ../rules/promise_names { with_names }
import ../store
import ./answer { Answer }
import ./family_forms { NewFamily }
import ./layout { Layout }

pub view Overview(edit family: Text = "", edit language: Text = "") at "/" in Layout {
  var is_adding = false

  <title>"Coverage Register"</title>
  <Question family_id={edit @family} language_id={edit @language}/>
  <section>
    <header>
      <h2>"Families"</h2>
      <button on.click={@is_adding = true}><Icon name={icons.plus}/>"Add a family"</button>
    </header>
    if @is_adding { <NewFamily on.close={@is_adding = false}/> }
    if store.register.families.is_empty() {
      <p class="empty">"No families yet. Add one, and paste its styles' character lists."</p>
    }
    <ul class="family-cards">
      for each_family in store.register.families { <FamilyCard family={each_family}/> }
    </ul>
    <ul class="legend" hidden={store.register.families.is_empty()}>
      for standing in Standing.all {
        <li><span class="dot" data-standing={standing}></span>{standing.label}</li>
      }
    </ul>
  </section>
}

// Until someone chooses, the question is about the first claim that fails.
view Question(edit family_id: Text, edit language_id: Text) {
  live register = store.register
  live suggested = @register.failing_claims().first()
  live family = @register.family(@family_id)
    else @register.family(@suggested?.family else "")
    else @register.families.first()
  live language = @register.language(@language_id)
    else @register.language(@suggested?.language else "")
    else @register.languages.first()

  if @family is some(family) and @language is some(language) {
    <section class="question">
      <h1>
        "Does "
        <select aria-label="Family" value={family.id} on.change={@family_id = value}>
          for choice in @register.families { <option value={choice.id}>{choice.name}</option> }
        </select>
        " cover "
        <select aria-label="Language" value={language.id} on.change={@language_id = value}>
          for choice in @register.languages { <option value={choice.id}>{choice.name}</option> }
        </select>
        "?"
      </h1>
      <Answer family={family} language={language}/>
      <a class="with-icon next" href="/families/{family.id}?tab=additions">
        "See which few additions would give {family.name} more languages"
        <Icon name={icons.arrow_right}/>
      </a>
    </section>
  } else {
    <section class="question">
      <h1>"Does your family cover their language?"</h1>
      <p class="muted">"To find out, the register needs a family and a language."</p>
    </section>
  }
}

view FamilyCard(family: Family) {
  live standings =
    store.register.languages.map(it => (it.name, family.standing(it))).sorted_by(it => Int(it.1))
  live supported = @standings.count(it => it.1 == :supported)
  live failing = store.register.failing_for(family)
  live let_down = with_names(store.register, store.broken.filter(it => it.family == family.id))

  <li class="card family-card">
    <h3><a href="/families/{family.id}">{family.name}</a></h3>
    <p class="muted styles">{style_names(family)}</p>
    <p class="count">
      <strong>{@supported}</strong>" of {@standings.size.with_noun("language", "languages")}"
    </p>
    <div class="waffle" aria-hidden="true">
      for (name, standing) in @standings key name {
        <span class="dot" data-standing={standing} data-tip="{name}: {standing.label}"></span>
      }
    </div>
    if store.register.claim_count(family) == 0 {
      <p class="claims muted">"Nothing is advertised"</p>
    } else if @failing.is_empty() {
      <p class="claims success"><Icon name={icons.check}/>"Every advertised claim holds"</p>
    } else {
      <p class="claims danger">
        <Icon name={icons.triangle_alert}/>
        "Wrongly advertised: {@failing.map(it => it.name).join(", ")}"
      </p>
    }
    if not @let_down.is_empty() {
      <p class="promises danger">
        <Icon name={icons.triangle_alert}/>
        if @let_down.size == 1 { "Broken promise: " } else { "Broken promises: " }
        {@let_down.map(it => it.enquiry).join(", ")}
      </p>
    }
  </li>
}

fn style_names(family: Family) -> Text {
  names = family.included().map(style => style.name)
  if names.is_empty() { "No included styles" } else { names.join(", ") }
}
