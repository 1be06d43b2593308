# Coverage Register

A type foundry's register of fonts, character sets and languages. It answers "does this family cover my language?" style by style, answers a customer's whole enquiry, checks what the foundry advertises and promises, and finds the few additions that would unlock the most languages.

It's a web page with no server, written in Stet, whose pages are experimental. It needs Node 22.15 or later to build, and has been tried only in Chromium.

    stet run --watch    # serves it at http://127.0.0.1:8080
    stet test           # runs the tests
    stet prove          # proves the claims
    stet release        # writes the site to site/dist. Have its host answer every path with index.html

## Using it

A first visit has an imaginary foundry, with three families, 64 languages, one enquiry and two claims that are wrong. Choose a family and a language at the top to get an answer, and a reply to copy. Then open a family.

| Tab | What it's for |
|-|-|
| Coverage | Every language against every included style, and which are advertised |
| What to add | The best 1 to 12 additions, and a ranking of everything that's missing |
| Styles | Pasting a style's list, as characters, spans (`a-z`) or codes (`U+0100-017F`), or reading it from a .ttf or .otf, and starting a new style from one with **Duplicate** |
| Characters | Adding characters, and seeing which claims a deletion would break |
| Accents | Recording that a separate accent has been positioned on a letter that a language or an enquiry needs |
| Readers | Recording what a native reader said about a style |

**Cut a smaller edition** makes a new family from some of the styles and characters. **Languages** has each language's requirements. An edit that would break an advertised claim or a promise shows which, before it's made, and the last 50 steps can be undone, until the tab is closed or reloaded, or another tab saves. That goes for starting over and opening a backup too. The page asks before you leave a form or an edition that isn't saved.

**Enquiries** keeps each customer's languages and some of their own words. Open one for every family's answer, a reply to copy, and **Promise it** beside each "Yes." A family's **Details** has what each style lacks, marked in the text, and what it would take. The first three start open, unless the text has more than about 1,000 different letters.

The register is saved only in the browser, which has room for about 5 MB. **Backups** downloads it, opens one, or clears the sample. A browser that's killed can lose its last minute of saves.

If what's saved can't be read, the sample takes its place, and a warning offers the text as a download, unchanged. Both stay through saves and reloads, until someone confirms that it can be discarded. If there's no room to keep it beside the new register, edits aren't saved until then, and the page says so.

## The rules

The brief's three:

1. **A family supports a language only if every included style does.** A family with no included style supports nothing.
2. **A letter and a separate accent count only when their positioning is recorded as done,** for that letter in that style. So é needs its own character, or else e, an acute and that record.
3. **Characters alone never satisfy a required reader's check.** Each style needs its own approval.

The owner has settled some of the rest. Elsewhere, the page takes the cautious side.

- Deleting a character erases the positioning that used it. Putting it back doesn't bring that back, though Undo does.
- Pasting over a list deletes what it drops, and then adds what's new. It never positions anything, so a list that loses é and keeps e and the acute loses French.
- A reader can check a style only once it can set the whole language. The approval covers the letters that they saw, so it goes out of date if the language gains a letter, or the style loses one of them. For a letter that's both drawn and positioned, losing either counts. The page can't tell that a glyph was redrawn.
- The register doesn't record when a character arrives. Whoever enters an approval vouches that the reader saw the style as it now is, and the form says so. That's a limit: last month's approval, entered after é was drawn, covers that é, and so does any that an earlier version let pass to a drawn letter.
- When a style gains the character for a letter that it had only by positioning, its approvals of that letter go out of date, however the character arrives. Only there can adding characters, or recording a plan, cost a language. Drawing ẹ isn't drawing ẹ́, which has no character.
- A report, for or against, replaces a style's check of the same day or earlier. One that's older than the check on record is refused, and is then recorded for none of the ticked styles.
- A style that a reader turned down doesn't support that language, whether or not a reader is required, until the rejection is removed or replaced. The Readers tab lists the language meanwhile. Where no reader is required, an approval that's missing or out of date doesn't matter.
- A customer's reply says "a native reader" and gives the date. The reader's name and comments are only on the screen.
- A claim that fails stays advertised, and is flagged, until someone withdraws it. Only a language that's in the register can be advertised.
- A save never breaks a claim that its preview didn't show. If another tab's work means that it would, nothing is saved, and the preview is shown afresh.
- When a promise would fail or go, a preview's "This breaks no advertised claim." has no green and no tick.
- Undo and Redo never erase what another tab saved. That save ends them, even if this tab's own last save had failed. Such a tab keeps showing its own unsaved register, which Backups can download, and can't save or undo an edit until it's reloaded. If it starts over or opens a backup, Undo brings back what the other tab saved.
- A form saves just what was edited in it, so it keeps what another tab saved meanwhile. If both changed one name, note or enquiry's text, the later save wins.
- An edition is a copy, and doesn't follow later changes. It keeps the positioning and approvals that still apply, and advertises only the claims that hold for it.
- One addition is a letter and its capital, drawn or positioned in every included style that lacks them. A language that needs a reader, or for which an included style was turned down, is never counted as unlocked.
- "Record as done" records just the plan's work list. Positioning on that list is skipped in a style that still lacks the parts.
- In every pasted list, a comma straight after a letter, accent, digit, span or code only separates, and any other is a character. The rule's limit is that it goes by position, and not by what was meant. So `!, ?` has a comma, since it follows punctuation, and `xyz,.` has none. For a comma, put a space before it, or write `U+002C`. A span or a code still needs a space between it and a plain character, and two spans need one too. Lists that were saved with a stray comma keep it.
- A language's list refuses a typed dash or tilde of any kind, square bracket or brace, except the dash of a span or a range. So `а - я`, `가~힣` and `[a á b]` are refused. To require such a character, give its code, as in `U+002D`, which is how the form shows one that's already saved. A style's list takes them as characters. Other signs are taken as spelled in both, so `а … я` is three letters, and the Japanese ー is a letter.
- In a language's list, a span or a range skips the codes that Unicode 17 hasn't assigned, so `Α-Ω` is 24 letters. Private-use codes, and a code that's given alone, count. A style's ranges skip nothing, and a language that's already saved keeps its letters.
- In a language's list, an accent's code straight after a letter (`U+025B U+0301`) is refused, since it may be one letter or two. Write `ɛ́` for the combination, or `◌́` for the accent alone.
- In a language's list, as in an enquiry's text, a private-use or unassigned character with accents typed straight after it is one letter, and needs positioning. The page writes it as `U+E000+U+0301`, and any combination can be entered that way.
- "Add capitals" adds each letter's capital. A Latin letter whose capital exists only as a letter and an accent gets that combination, as ǰ gets J̌, and a list with both i and ı also gets İ. Its limit is that any other letter with no capital character gets none, such as ß, ΐ and ΰ, so type those that the language needs.
- In a style's list or a language's, glyph names (`Aacute`), bare numbers (`00E9`) and spans that don't stand alone (`a-zA-Z`) or mix cases (`А-я`) are refused, so that they aren't read as their spelling. Names and numbers are recognized by a guess, which some, such as `at` and `a.ss01`, get past.

### Enquiries and promises

Two more rules always hold:

4. **A family gets "Yes." exactly when it has included styles, and each supports all the enquiry's languages and sets all its text.**
5. **No save breaks a promise that its preview didn't show.** As with claims, Undo, Redo, opening a backup and starting over replace the whole register, with no preview.

- An enquiry has a unique name, and at least one language or letter. Its text has up to 20,000 characters, counted as typed, so a separate accent is one. A language that it lists can't be deleted.
- Spaces around a typed language are ignored. The one with just that name, in any case, comes first, and Enter picks it. Accents can be left off, unless that spells another's name. A name that's already listed picks nothing.
- While the language box holds anything but spaces, the enquiry isn't saved, and trying says to pick a language or clear the box.
- The text is prose, so `a-z`, `U+0151`, commas and ◌ are taken as spelled, and no capitals are added. A letter is a visible character with the accents straight after it, whether typed composed or apart. Spaces, controls and other invisible characters are ignored, and an accent that follows one is a letter by itself. A private-use or unassigned character counts as visible, since a font may draw it.
- The answer is the first that applies: "Yes.", "Not confirmed yet." if only approvals are lacking and no included style was turned down for those languages, "Not in every style." if some included style meets the enquiry, and "No." Families are listed in that order, then by fewest different letters lacking, in the languages and the text together, then by name. One with no included style comes last.
- A text's language is never guessed. With no language listed, each answer and reply says "Only the text's letters were checked, and not its language."
- "What it would take" is chosen as in What to add, with no budget. The approvals that it lists are those that would be lacking after the work. Recording it never records an approval.
- A family can be promised only while its answer is "Yes." An edit that would break a promise names it and needs a second yes. A broken promise stays, flagged on the enquiry, the family and its card, until it holds again or is withdrawn.
- Deleting a family or an enquiry takes its promises, and names them first. If another tab has made one meanwhile, nothing is deleted until that's been shown. An edition starts with none.
- The preview that names a promise offers to withdraw it in the same step. Past five, it names them without their reasons.
- A reply gives the answer, the languages asked about and each included style's reasons. It names no enquiry and no reader, and has no reader's comments.
- Starting over with no families keeps the enquiries, without their promises. Starting over or opening a backup names the promises that it would end, as they stand when it asks.

### Duplicating a style

Two more rules always hold:

6. **Duplicating adds exactly one style, with exactly its source's characters, and changes no other style.**
7. **An edit to just one of the two never changes the other.**

- A duplicate is listed last in its source's family, and is then a style like any other. Its form has the usual preview and second yes, and saving is one step to undo.
- It has no positioning and no approvals, by rules 2 and 3. It has its source's rejections, with their readers, dates and comments, until each is removed or replaced. So it supports just those of its source's languages that need neither positioning nor a reader.
- A rejection that it inherits holds the language back, but isn't reported as its own. A reply says "Based on a style that a native reader turned down on 2026-07-09.", and the screens say that with the reader's name and comments. That lasts through backups, editions and further duplicates, until the check is removed or replaced. Duplicates that were saved before the page marked this keep their wording, "A native reader turned it down on …".
- The name starts as the source's with "copy" after it, or else "copy 2", "copy 3" and so on, whichever is first free. A blank or taken name is refused. "Included" starts as the source's is.
- The source is taken as it stands when the form is saved. If it has gone, nothing is added.

## What's proved

These hold for every input, in any call that returns. The claims are in site/src/rules/. They all stop at the same three places:

- **They take characters and letters as given.** Reading those from a list, a text or a font, and working out a letter's parts, are only tested. So a letter that's misread can still get a wrong "Yes." or "No."
- **They're about the rules, and not the screens or the saving.** It's only tested that each control asks for the right change, that the screens show what the rules found, and that a change is made to the latest saved register.
- **They don't cover Undo, Redo, opening a backup or starting over.** Those replace the whole register with no preview, so they can break a claim or a promise, or drop a rejection.

**Answers** (style.stet, family.stet, answers.stet)

- A family is said to support a language exactly when it has an included style, and each of those has every letter or its recorded positioning, no rejection, and an approval of all those letters if one is required.
- The verdict is "Yes" exactly then. It's "Not confirmed yet" exactly when just a reader is lacking and none has turned an included style down. Otherwise it's "Not in every style" if some included style does support the language, and "No" if none does. The words around it are only tested.
- The reason that a customer is given for a style is the same whatever its reader's name and comments are. That the rest of the reply leaves them out is only tested.
- A style is marked "Missing characters" exactly when it has neither the character nor the parts of some letter. Choosing between that and "Needs positioning" for a whole family is only tested.
- Positioning is never on record for parts that the style lacks, and an approval never covers a letter that it can't set.
- Deleting characters never wins a language, and adding them never wins one that needs a reader.
- Adding characters costs a style a language exactly when the language needs a reader, and one of its letters that was only positioned is now drawn.

**Enquiries** (needs.stet, offers.stet)

- Every family is listed once, and gets "Yes." exactly when it has an included style, and each of those supports every language listed and sets every letter of the text. So each letter is drawn, or positioned from parts that are there, no reader of a listed language has turned a style down, and each required reader has approved. Readers of a language that isn't listed don't count, even if the text is in it.
- Otherwise the answer is the first that applies of "Not confirmed yet.", "Not in every style." and "No." A better answer is never listed after a worse one. The order among equal answers is only tested.

**Promises** (promises.stet, promise_impact.stet, changes.stet)

- A family can be promised exactly while its answer is "Yes."
- The promises that are found broken are exactly those on record whose family's answer isn't "Yes."
- The preview's lists have exactly the promises that a change would newly break, and exactly those that would go with a family or an enquiry. Its reasons, and the names in the question before a deletion, are only tested.

**Changes** (changes.stet, effects.stet, evidence.stet)

- Each kind of change does what it says, and alters nothing else, apart from these:
  - Deleting a character, or pasting a list without it, takes the positioning that used it.
  - A letter loses its approvals when it loses its character or its positioning, or when it was only positioned and is now drawn.
  - Deleting a language takes its claims and checks, rejections included.
  - Deleting a family or an enquiry takes its promises.
- Changes are made in order. Apart from the wait for a second yes, one is refused only for a blank or taken name, something that has gone, positioning without its parts, a check without its letters, a report that's older than the check on record, an enquiry that asks for nothing, deleting a language that an enquiry lists, or a promise without a "Yes."
- Positioning and approvals never appear unless someone records them for that very letter, style and family. The exception is an edition, which keeps its family's. A pasted style and a duplicate start with none.
- A style gains a rejection of its own only when someone records it, with that date, for that very style and family. Again, an edition keeps its family's. An inherited one stays marked until it's removed or replaced. The words that follow from the mark are only tested.
- An approval never passes to a drawn letter that arrived after it was entered, and never outlasts the letter's character or positioning.
- No change to a style ends a rejection, except removing that check, or a report of the same day or later. It also goes when its language, style or family is deleted.
- When a form's list is merged with another tab's, the form's additions and removals are made, and the rest stays as the other tab saved it. That the forms use this is only tested, as is the alphabetical order of languages and enquiries.

**Previews** (register.stet, stakes.stet, impact.stet, changes.stet, editions.stet)

- A change that's otherwise allowed goes through exactly when every claim that it would break, and every promise that it would break or take, was shown first. A claim that goes with a deleted language or family doesn't count as broken, so it isn't listed.
- The preview's list has exactly the advertised claims that fail after a change or a cut, and didn't before. Its reasons, and its lists of other support that's lost or gained, are only tested.

**Editions** (editions.stet)

- An edition has exactly the included styles that weren't cut, with exactly the characters that weren't cut. It keeps all the positioning whose parts remain, and every reader's report for the letters that remain, and gains none of either.
- None of its styles supports a language that it didn't before. If it keeps a style, it keeps each of its family's languages whose letters and positioned parts weren't cut.
- It advertises exactly those of its family's claims that hold for it. Choosing what "Cut the letters that these don't use" cuts is only tested.

**Duplicates** (style.stet, effects.stet, duplicates.stet)

- Duplicating adds exactly one style, last in its family, with the name and switch given, exactly its source's characters and rejections, each marked as inherited, and no positioning or approval. It changes no other style. Apart from the wait for a second yes, it's refused exactly when the name is blank or taken, or the source has gone.
- Editing or deleting one style leaves every style with another id as it was. That a duplicate's id is new is only tested.
- A duplicate supports exactly those of its source's languages that need no reader and whose letters are all drawn. The list of those that have to wait has exactly the rest. The form's words around it are only tested.
- The suggested name isn't taken when it's chosen. That it's the first such is only tested.

**Plans** (additions.stet, plans.stet)

- "Record as done" draws exactly the characters on the plan's work list, in the styles listed, and positions exactly the listed letters whose parts are then there. It changes nothing else but the approvals of positioned letters that it draws, and costs a language only in that way.
- Of the languages that were found to lack letters, a plan names exactly those that recording it would unlock. None of them needs a reader or has been turned down. Finding what's lacking is only tested.

## What's checked in other ways

- The compiler checks that no screen positions a letter or records a check except by a change, that only store.stet writes what's saved, and that only the change dialog and the edition screen can save a change without going through the request for a second yes (app.stet).
- It's proved that an unreadable register is discarded only after a confirmation (app.stet). That it's kept and offered until then is only tested.
- Each time that a backup or the saved register is read, it's refused if it has positioning without its parts, an approval of a letter that can't be set, or a text that's too long. A backup is also refused if an id or a name is blank or repeated, a language has a letter that couldn't have been typed in, an enquiry asks for nothing, or an enquiry or a promise names something that isn't there. Nothing can tell whether the work that a file records was really done.
- That ids differ isn't proved. The page makes them at random.

## What's only tested

- That a plan is the best one. The search, and whole plans, are compared with trying every subset on generated cases. It gives up after 2,000 steps for each budget, and knows only one way to build each letter. The page says when either may have hidden a better plan.
- The ranking, whose promises are tried on generated families, and a plan's list of languages that would then need only a reader.
- A letter's parts, which are tried on every character that Unicode can take apart. That no way is missed is tried on Latin, Greek and Cyrillic letters with one or two accents added.
- "Add capitals", which is compared with Unicode's own capitals.
- That a whole reply has no reader's name or comments. On generated families, it's compared with the reply for the same checks with those left blank.
- Reading pasted lists, enquiries' texts, font files and backups.
- That saving an enquiry never drops or swaps a language that was typed, which is tried on generated sessions of typing.
- An enquiry's reasons, marks and replies. On generated families, a reply is the same whoever read the styles and whatever they wrote.
- That "What it would take" is enough. On generated families, its work and then its approvals get a "Yes.", and every approval is needed.
- That each control saves what it says and nothing else, by comparing the whole saved register before and after (store.tests).
- That forms keep up with a typist, with 20 families of 12 styles, 400 languages, and 100 promised enquiries of 30 languages and 2,000 characters. The preview follows every keystroke, and tries just the languages and styles that the edit could matter to. In a development build in Chromium a key took about 25 ms, or 60 to 90 ms while 266 claims were shown as failing or all the promises were of the family being edited. The preview is also compared with one that tries everything.
- That an enquiry's answers appear promptly. At that size they took 0.1 to 0.3 s, and under a second with any text that was tried. One family's Details can take up to 20 s if each of its 12 styles lacks 20,000 different letters, or one letter has thousands of accents.
- That an edit which would break a claim or a promise waits for a second yes, and that leaving unsaved work asks first.
- That Undo and Redo keep another tab's work, which is tried on generated sessions with failed saves and saves that go unheard. A browser has no lock on its storage, so of two saves within a few milliseconds, one can still be lost.
- Everything on the screen, with saving, Undo and two tabs at once. The tests use the page as a person would, and read back its figures.

The sample's alphabets were written from general knowledge, and no native reader has checked them. Letters are shown in the browser's fonts, and not in the foundry's.

## The code

site/src/rules/ has the rules, with no vars or views. A new kind of change needs its effect written in effects.stet, which is kept apart from the code on purpose. store.stet saves the register, views/ draws it, and sample/ is the first visit's foundry.

The page uses Stet's look, data tables, dialogs, tabs, menus, toasts, tooltips, shortcuts, MultiSelect, file buttons, icons and undo. The question at the top has native selects and not a combobox, since they size themselves to sit in a sentence and can already be searched by typing. Files are read at once and never sent, so there's no upload queue.
