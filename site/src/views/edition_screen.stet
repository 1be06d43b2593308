// Cuts a smaller edition from a family, and shows which of its claims would survive.
import page
import router
import text_search
import unicode
import widgets/combobox { MultiSelect, Option }
import widgets/toasts
import ../rules/editions { Cuts, cut_down, edition_impact, published, surplus }
import ../rules/family { Family }
import ../rules/impact { FailingClaim, Impact }
import ../rules/letters { Character }
import ../rules/wording { and_list }
import ../store
import ./character_grid { CharacterGrid }
import ./layout { Layout, NotFound }
import ./leaving { AskBeforeLeaving }
import ./preview { Preview }

pub view EditionScreen(id: Text) at "/families/{id}/edition" in Layout {
  if store.register.family(id) is some(family) {
    <title>"An edition of {family.name}"</title>
    <EditionForm key={family.id} family={family}/>
  } else {
    <NotFound what="family"/>
  }
}

view EditionForm(family: Family) {
  var suggested_name = "{family.name} Lite"
  var name = copy @suggested_name
  var cuts = Cuts {}
  live draft = cut_down(family, @cuts)
  live uncut = cut_down(family, Cuts { styles: @cuts.styles })

  fn keep_style(id: Str, is_kept: Bool) {
    if is_kept { @cuts.styles.swap_remove(id) } else { @cuts.styles.add(id) }
  }

  if @cuts != (Cuts {}) or @name != @suggested_name { <AskBeforeLeaving/> }
  <header>
    <hgroup>
      <h1>"A smaller edition"</h1>
      <p>
        "It becomes a family of its own, and "
        <a href="/families/{family.id}">{family.name}</a>
        " stays as it is."
      </p>
    </hgroup>
  </header>
  <div class="workbench">
    <div class="stack choices">
      <div class="columns">
        <label>"Name" <input value={edit @name}/></label>
        <fieldset>
          <legend>"Styles to keep"</legend>
          <div class="row">
            for style in family.styles if style.is_included {
              <label>
                <input
                  type="checkbox"
                  checked={not @cuts.styles.has(style.id)}
                  on.change={keep_style(style.id, checked)}
                />
                {style.name}
              </label>
            }
          </div>
        </fieldset>
      </div>
      <TrimToLanguages family={family} cut={edit @cuts.characters}/>
      <CharacterGrid
        characters={@uncut.characters()}
        partial={@uncut.partial_characters()}
        cut={edit @cuts.characters}
      />
    </div>
    <Outcome family={family} draft={@draft} name={unicode.trim(@name)}/>
  </div>
}

view TrimToLanguages(family: Family, edit cut: Set<Character>) {
  var chosen = List<Option>()
  var typed = ""
  var trimmed = Set<Character>()
  live options = store.register.languages
    .filter(it => text_search.contains(it.name, @typed))
    .map(it => Option { value: it.id, label: it.name })

  // This takes back what it cut last time, and leaves what was picked by hand.
  fn trim() {
    @cut.remove_all(@trimmed)
    @trimmed =
      surplus(family, @chosen.filter_map(it => store.register.language(it.value))).difference(@cut)
    @cut.add_all(@trimmed)
  }

  <div class="trim">
    <MultiSelect
      aria-label="Languages to keep"
      placeholder="Languages that it's for"
      chosen={@chosen}
      options={@options}
      no_options="No language has that name."
      on.search={@typed = value}
      on.change={@chosen = value}
    />
    <button disabled={@chosen.is_empty()} on.click={trim()}>
      "Cut the letters that these don't use"
    </button>
  </div>
}

// The name comes apart from the draft, so that typing it doesn't try every language again.
view Outcome(family: Family, draft: Family, name: Str) {
  live languages = store.register.languages
  live edition = published(draft, "", family.name, @languages)
  live impact = edition_impact(family, draft, @languages)
  live failing_already = store.register.failing_for(draft).filter(it => not family.supports(it))
  live is_empty = draft.characters().is_empty()
  live problem = if @is_empty {
    "Keep at least one style, and one character."
  } else {
    store.refusal_of([:add_family(Family { ..@edition, name })])
  }

  fn create() {
    id = page.uuid()
    store.make([
      :add_family(Family { ..published(draft, id, family.name, @languages), name }),
    ]) catch refusal {
      return toasts.show(refusal.message(), kind: :error)
    }

    router.replace("/families/{id}")
  }

  <aside class="card stack" aria-label="The edition">
    <dl class="sizes">
      <Share label="Styles" kept={draft.styles.size} of={family.included().size}/>
      <Share label="Characters" kept={draft.characters().size} of={family.characters().size}/>
      <Share
        label="Claims"
        kept={@edition.advertised.size}
        of={store.register.claim_count(family)}
      />
    </dl>
    <Preview
      impact={Impact {
        ..@impact,
        failing: @impact.failing.map(it => FailingClaim { ..it, family: name }),
      }}
    />
    if not @failing_already.is_empty() {
      <p class="danger already">
        "Failing already in {family.name}: {and_list(@failing_already.map(it => it.name))}."
      </p>
    }
    <footer class="stack">
      if @problem is some(message) { <p class="alert danger" role="alert">{message}</p> }
      <button class="primary" disabled={@problem is not none} on.click={create()}>
        "Create the edition"
      </button>
      <small class="muted">"It will advertise only the claims that hold for it."</small>
    </footer>
  </aside>
}

view Share(label: Str, kept: Int, of: Int) {
  <div><dt>{label}</dt><dd><strong>{kept.with_commas()}</strong>" of {of.with_commas()}"</dd></div>
}
