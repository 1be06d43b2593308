// One enquiry, and every family's answer to it.
import icons { Icon }
import router
import widgets/dialog
import ../rules/enquiry { Enquiry }
import ../rules/needs { Needs, needs_of }
import ../rules/offers { offers_for }
import ../rules/promise_names { with_promises_named }
import ../rules/wording { and_list }
import ../store
import ./enquiry_form { EnquiryForm }
import ./layout { Layout, NotFound }
import ./offer_card { OfferCard }
import ./promise_parts { BrokenPromises }

// The details of hundreds of styles would bury the answers, so only the best few start open.
const most_opened = 3

// If the text's different letters come to more characters than this, details take seconds to draw.
// So none starts open, and the answers don't wait for them.
const most_characters_opened = 1000

pub view EnquiryScreen(id: Text) at "/enquiries/{id}" in Layout {
  if store.register.enquiry(id) is some(enquiry) {
    <title>{enquiry.name}</title>
    <Answers key={enquiry.id} enquiry={enquiry}/>
  } else {
    <NotFound what="enquiry"/>
  }
}

view Answers(enquiry: Enquiry) {
  live needs = needs_of(store.register, enquiry)
  live offers = offers_for(store.register, enquiry)
  live is_light = @needs.letters.sum(it => it.char_count()) <= most_characters_opened

  <Heading key={enquiry.id} enquiry={enquiry} needs={@needs}/>
  <BrokenPromises broken={store.broken.filter(it => it.enquiry == enquiry.id)}/>
  if @offers.is_empty() {
    <p class="empty">"The register has no families to answer this with."</p>
  }
  for at, offer in @offers key offer.family.id {
    <OfferCard
      offer={offer}
      enquiry={enquiry}
      needs={@needs}
      starts_open={@is_light and at < most_opened}
    />
  }
}

view Heading(enquiry: Enquiry, needs: Needs) {
  var is_editing = false
  live languages = needs.languages.map(it => it.name)
  live letter_count = needs.letters.size

  <header>
    <hgroup>
      <h1>{enquiry.name}</h1>
      <p class="facts">
        if @languages.is_empty() { "No language" } else { {and_list(@languages)} }
        if @letter_count == 0 {
          ", with no text"
        } else {
          ", with a text of {@letter_count.with_noun("different letter", "different letters")}"
        }
      </p>
    </hgroup>
    <div class="row">
      <button on.click={@is_editing = true}><Icon name={icons.pencil}/>"Edit"</button>
      <button
        class="ghost icon"
        aria-label="Delete {enquiry.name}"
        on.click={delete_enquiry(enquiry.id, enquiry.name)}
      >
        <Icon name={icons.trash_2}/>
      </button>
    </div>
  </header>
  if @letter_count > 0 {
    <blockquote class="prose" dir="auto" tabindex="0">{enquiry.text}</blockquote>
  }
  if @is_editing {
    <EnquiryForm enquiry={enquiry} on.close={@is_editing = false}/>
  }
}

pub action delete_enquiry(id: Text, name: Text) {
  skip if running

  made = store.register.promises.filter(it => it.enquiry == id)
  detail = with_promises_named("", store.register, made)
  if await dialog.confirm(
    "Delete {name}?",
    detail: detail,
    accept: "Delete",
    is_destructive: true,
  ) {
    store.request("Delete {name}", [:remove_enquiry(id)], shown_promises: made)
    router.replace("/enquiries")
  }
}
