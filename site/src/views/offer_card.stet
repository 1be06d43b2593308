// One family's answer to an enquiry, with the evidence for each style.
import icons { Icon }
import ../rules/enquiry { Enquiry }
import ../rules/enquiry_answers {
  enquiry_reasons, enquiry_reply, enquiry_summary, marked, only_letters_checked,
}
import ../rules/family { Family }
import ../rules/letters { Letter }
import ../rules/needs { Needs }
import ../rules/offers { Offer }
import ../rules/prose { pieces_of }
import ../rules/register { Promise }
import ../rules/remedies { remedy }
import ../rules/style { Style }
import ../rules/wording { and_list }
import ../store
import ./clipboard
import ./parts { InStyle }
import ./promise_parts { PromiseButton }

// A long text can have thousands of marks in each style, so it's drawn this many runs at a time.
const runs_at_a_time = 400

pub view OfferCard(offer: Offer, enquiry: Enquiry, needs: Needs, starts_open: Bool) {
  var is_open = starts_open
  live family = offer.family
  live left_out = @family.styles.filter(style => not style.is_included).map(style => style.name)
  live pieces = pieces_of(enquiry.text)

  <article class="card offer" data-verdict={offer.verdict} aria-label={@family.name}>
    <header>
      <h2><a href="/families/{@family.id}">{@family.name}</a></h2>
      <p class="verdict">{offer.verdict.headline}</p>
    </header>
    <p class="summary">
      {enquiry_summary(@family, needs, offer.verdict)}
      if offer.lacking > 0 {
        " It lacks {offer.lacking.with_noun("letter", "different letters")}."
      }
    </p>
    if needs.languages.is_empty() { <p class="muted caveat">{only_letters_checked}</p> }
    <div class="row">
      <button
        class="ghost small"
        aria-label="Details of {@family.name}"
        aria-expanded={@is_open}
        on.click={@is_open = not @is_open}
      >
        <Icon name={if @is_open { icons.chevron_down } else { icons.chevron_right }}/>"Details"
      </button>
      <button
        class="small end"
        aria-label="Copy a reply for {@family.name}"
        on.click={clipboard.copy_text(enquiry_reply(@family, needs), "the reply")}
      >
        <Icon name={icons.copy_icon}/>"Copy a reply"
      </button>
      <PromiseButton
        promise={Promise { family: @family.id, enquiry: enquiry.id }}
        family_name={@family.name}
        is_possible={offer.verdict == :yes}
      />
    </div>
    if @is_open {
      <ul class="findings">
        for style in @family.styles if style.is_included {
          <Findings style={style} needs={needs} pieces={@pieces}/>
        }
      </ul>
      if not @left_out.is_empty() {
        <p class="muted left-out">"Not included, and so not counted: {and_list(@left_out)}."</p>
      }
      if offer.verdict != :yes and @family.styles.any(style => style.is_included) {
        <WhatItWouldTake family={@family} needs={needs}/>
      }
    }
  </article>
}

view WhatItWouldTake(family: Family, needs: Needs) {
  live found = remedy(family, needs)
  live lines = @found.lines(family)
  live count = @found.additions.size.with_noun("addition", "additions")

  <div class="remedy">
    <h3>"What it would take"</h3>
    <ul tabindex="0">
      for at, line in @lines key at { <li>{line}</li> }
    </ul>
    <div class="row">
      if not @found.additions.is_empty() {
        <button
          class="small"
          aria-label="Record as done in {family.name}"
          on.click={store.hold("Record {@count} to {family.name} as done", [
            :in_family(family.id, :make_additions(@found.additions)),
          ])}
        >
          "Record as done…"
        </button>
      }
      <button
        class="ghost small"
        aria-label="Copy the work list for {family.name}"
        on.click={clipboard.copy_text(@lines.join("\n"), "the work list")}
      >
        <Icon name={icons.copy_icon}/>"Copy the work list"
      </button>
      if not @found.approvals.is_empty() {
        <a class="button ghost small" href="/families/{family.id}?tab=readers">
          "Go to its readers"
        </a>
      }
    </div>
  </div>
}

view Findings(style: Style, needs: Needs, pieces: [Letter]) {
  live is_met = needs.are_met_in(style)

  <li>
    <h3>
      <span class="with-icon {if @is_met { "success" } else { "danger" }}">
        <Icon name={if @is_met { icons.circle_check } else { icons.circle_x }}/>
      </span>
      {style.name}
    </h3>
    for at, line in enquiry_reasons(style, needs, :staff) key at { <p class="reason">{line}</p> }
    if needs.letters.any(letter => not style.can_set(letter)) {
      <MarkedText style={style} pieces={pieces} letters={needs.letters}/>
    }
  </li>
}

view MarkedText(style: Style, pieces: [Letter], letters: [Letter]) {
  var limit = runs_at_a_time
  live runs = marked(style, pieces, letters)

  <InStyle name={style.name} class="prose" dir="auto" tabindex="0">
    for at, run in @runs[..min(@limit, @runs.size)] key at {
      match run.lack {
        none => "{run.text}"
        some(:missing) => <mark class="missing" title="Missing">{run.text}</mark>
        some(:unpositioned) => <mark class="loose" title="Not positioned">{run.text}</mark>
      }
    }
  </InStyle>
  if @limit < @runs.size {
    <button class="small" on.click={@limit += runs_at_a_time}>"Show more of the text"</button>
  }
}
