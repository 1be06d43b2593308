// One family, with a tab for each side of the work on it.
import icons { Icon }
import router
import widgets/dialog
import widgets/menus
import widgets/tabs
import ../rules/family { Family }
import ../rules/promise_names { with_promises_named }
import ../store
import ./accents_tab { AccentsTab }
import ./additions_tab { AdditionsTab }
import ./characters_tab { CharactersTab }
import ./coverage_tab { CoverageTab }
import ./family_forms { RenameFamily }
import ./layout { Layout, NotFound }
import ./promise_parts { BrokenPromises }
import ./readers_tab { ReadersTab }
import ./styles_tab { StylesTab }

pub table Tab | label: Str {
  coverage    | "Coverage"
  additions   | "What to add"
  styles      | "Styles"
  characters  | "Characters"
  accents     | "Accents"
  readers     | "Readers"
}

pub view FamilyScreen(id: Text, edit tab: Tab = :coverage) at "/families/{id}" in Layout {
  if store.register.family(id) is some(family) {
    <title>{family.name}</title>
    <Heading key={family.id} family={family}/>
    <BrokenPromises broken={store.broken.filter(it => it.family == family.id)}/>
    <tabs.Tabs
      id="family"
      aria-label="Parts of the family"
      items={Tab.all}
      selected={@tab}
      on.select={@tab = value}
    >
      view label(choice) { {choice.label} }
    </tabs.Tabs>
    <tabs.Panel id="family" class="stack" key={family.id}>
      match @tab {
        :coverage => <CoverageTab family={family}/>
        :additions => <AdditionsTab family={family}/>
        :styles => <StylesTab family={family}/>
        :characters => <CharactersTab family={family}/>
        :accents => <AccentsTab family={family}/>
        :readers => <ReadersTab family={family}/>
      }
    </tabs.Panel>
  } else {
    <NotFound what="family"/>
  }
}

view Heading(family: Family) {
  var is_renaming = false
  live supported = store.register.supported_by(family).size

  <header>
    <hgroup>
      <h1>{family.name}</h1>
      <p class="facts">
        "Supports {@supported} of {store.register.languages.size.with_noun("language", "languages")}"
        " in {family.included().size.with_noun("included style", "included styles")}"
        if family.cut_from is some(source) { ". Cut from {source}" }
      </p>
    </hgroup>
    <div class="row">
      <a class="button" href="/families/{family.id}/edition">
        <Icon name={icons.scissors}/>"Cut a smaller edition"
      </a>
      <menus.Menu class="icon" aria-label="More for this family">
        view label() { <Icon name={icons.ellipsis}/> }
        <menus.MenuItem on.click={@is_renaming = true}>"Rename…"</menus.MenuItem>
        <menus.MenuItem on.click={delete_family(family.id, family.name)}>
          "Delete family…"
        </menus.MenuItem>
      </menus.Menu>
    </div>
  </header>
  if @is_renaming {
    <RenameFamily family={family} on.close={@is_renaming = false}/>
  }
}

action delete_family(id: Text, name: Text) {
  skip if running

  made = store.register.promises.filter(it => it.family == id)
  detail = with_promises_named(
    "Its styles, positioning, readers' checks and claims go with it.",
    store.register,
    made,
  )
  if await dialog.confirm(
    "Delete {name}?",
    detail: detail,
    accept: "Delete",
    is_destructive: true,
  ) {
    store.request("Delete {name}", [:remove_family(id)], shown_promises: made)
    router.push("/")
  }
}
