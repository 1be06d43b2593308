// A font's characters, group by group, from which some are picked to be cut.
import ../rules/groups { Group, grouped }
import ../rules/letters { Character, first_char }
import ../rules/notation { code_of }
import ./parts { Glyph }

// A Chinese font has tens of thousands of characters, so a group is drawn this many at a time.
const page_size = 300

// `partial` has the characters that only some of the styles have.
pub view CharacterGrid(
  characters: Set<Character>,
  partial: Set<Character>,
  edit cut: Set<Character>,
) {
  <div class="groups">
    for group in grouped(characters) {
      <GroupGrid group={group} partial={partial} cut={edit @cut}/>
    }
  </div>
}

view GroupGrid(group: Group, partial: Set<Character>, edit cut: Set<Character>) {
  var limit = page_size
  live cut_count = group.characters.count(character => @cut.has(character))
  live is_all_cut = @cut_count == group.characters.size

  fn toggle(character: Character) {
    if not @cut.swap_remove(character) { @cut.add(character) }
  }

  fn toggle_all() {
    if @is_all_cut {
      @cut.remove_all(Set.of(group.characters))
    } else {
      @cut.extend(group.characters)
    }
  }

  <div role="group" aria-label={group.name}>
    <header>
      <h3>{group.name}</h3>
      <span class="muted group-size">
        if @cut_count > 0 { "{@cut_count.with_commas()} of " }
        {group.characters.size.with_commas()}
        if @cut_count > 0 { " to cut" }
      </span>
      verb = if @is_all_cut { "Keep" } else { "Cut" }
      <button
        type="button"
        class="ghost small"
        aria-label="{verb} all of {group.name}"
        on.click={toggle_all()}
      >
        "{verb} all"
      </button>
    </header>
    <div class="cells">
      for character in group.characters[..min(@limit, group.characters.size)] {
        code = code_of(first_char(character))
        <button
          type="button"
          class="plain cell"
          class.partial={partial.has(character)}
          aria-label="{character} {code}"
          aria-pressed={@cut.has(character)}
          data-tip={if partial.has(character) { "{code}, in only some styles" } else { code }}
          on.click={toggle(character)}
        >
          <Glyph letter={character}/>
        </button>
      }
    </div>
    if @limit < group.characters.size {
      <button type="button" class="small" on.click={@limit += page_size}>
        "Show more of {group.name}"
      </button>
    }
  </div>
}
