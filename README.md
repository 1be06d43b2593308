# Coverage Register

This page helps a type foundry answer the question "Does this family cover my language?" Staff paste each style's list of characters, and keep a list of what each language needs. The page then answers style by style, finds the few additions that would unlock the most languages, and warns before an edit would make an advertised claim or a promise to a customer untrue.

It has no server, and saves everything in the browser. Read [its limits](#limits) before you rely on an answer.

## Starting it

You need Stet, whose web pages are experimental, and Node 22.15 or later. The page has been tried only in Chromium. Run this in the project's folder, and open http://127.0.0.1:8080.

    stet run --watch

To publish it, run `stet release`, copy site/dist to a host, and have the host answer every path with index.html.

## An example

Your first visit shows an imaginary foundry, with three families, 64 languages, one enquiry and two claims that are wrong. These steps save nothing.

1. **Ask about a language.** At the top of the first screen, choose Halden Text and Romanian. The answer is "Not in every style.", and Italic says "Missing ș Ș ț Ț." **Copy a reply** gives you that in words for the customer.
2. **Find what to add.** Click "See which few additions would give Halden Text more languages". The plan says "5 additions would unlock 6 languages". Two of the additions are ș Ș and ț Ț, and Romanian is one of the languages. Once they've been drawn, **Record as done…** would put them in the register.
3. **Preview a deletion.** Open the **Characters** tab, and click ł. The panel says "1 advertised claim would fail". That's Polish, because of "Regular, Italic and Bold: Missing ł." Click **Keep them** to leave it be.

## Using it for your own fonts

Choose **Backups** and then **With no families** to clear the sample's fonts. Add a family, and add each of its styles. A family has six tabs.

| Tab | What you do there |
|-|-|
| Coverage | See every language in every included style, and tick those that you advertise. |
| What to add | See the best 1 to 12 additions, and a ranking of everything that's missing. |
| Styles | Paste a style's list, read it from a .ttf or .otf file, or duplicate a style. Switch off **Included** for one that isn't on sale. |
| Characters | Add characters, or see what deleting some would cost. |
| Accents | Record that a separate accent has been positioned on a letter that a language or an enquiry needs. |
| Readers | Record what a native reader said about a style. |

**Cut a smaller edition** makes a new family from some of a family's styles and characters. **Languages** has what each language needs. **Enquiries** keeps each customer's languages and some of their own words, and gives every family's answer, with a reply to copy and a way to promise it.

## The seven rules that always hold

1. **A family supports a language only if every included style does.** A family with no included style supports nothing.
2. **A letter and a separate accent count only when their positioning is recorded as done,** for that letter in that style. So é needs its own character, or else e, an acute and that record.
3. **Characters alone never satisfy a required reader's check.** Each style needs its own approval.
4. **A family's answer to an enquiry is "Yes." exactly when it has included styles, and each supports all the enquiry's languages and sets all its text.** That's the text as the page reads it, which the first of the limits can affect.
5. **No save breaks a promise that its preview didn't show.** Undo, Redo, opening a backup and starting over aren't such saves, since they replace the whole register with no preview.
6. **Duplicating adds exactly one style, with exactly its source's characters, and changes no other style.**
7. **An edit to just one of those two styles never changes the other.**

## The other rules

### Answers

- The answer is the first of these that applies: "Yes.", "Not confirmed yet." if only approvals are lacking and no included style was turned down, "Not in every style." if some included style will do, and "No."
- A reply gives the answer, the languages asked about and each included style's reasons. It says "a native reader" with the date, and never has a reader's name or comments, or an enquiry's name.

### Characters and positioning

- Deleting a character erases the positioning that used it. Putting it back doesn't restore that, though Undo does.
- Pasting over a list deletes what it drops, and then adds what's new. It positions nothing, so a list that loses é and keeps e and the acute loses French.

### Readers

- A reader can check a style only once it can set the whole language. Whoever enters an approval vouches that the reader saw the style as it now is, and the form says so.
- An approval goes out of date when the language gains a letter, or when one of its letters loses its character or its positioning. It also does when a letter that was only positioned gains its own character, however that arrives. Only in that way can adding characters, or recording a plan, cost a language. Drawing ẹ isn't drawing ẹ́, which has no character.
- A report, for or against, replaces a check of the same day or earlier. An older one is refused, and is then recorded for none of the ticked styles.
- A style that was turned down doesn't support that language until the rejection is removed or replaced, even if no reader is required. Readers lists the language meanwhile. Otherwise, checks don't matter where no reader is required.

### Claims and promises

- Only a language in the register can be advertised. A family can be promised to an enquiry only while its answer is "Yes."
- An edit that would make a claim fail or break a promise names them, offers to withdraw them, and needs a second yes. If another tab's work means that it would cost one more, nothing is saved until that has been shown.
- Past five claims, a preview folds their reasons away, and past five promises it gives none. When a promise would fail or go, "This breaks no advertised claim." has no green and no tick.
- A failing claim or a broken promise stays on record, flagged, until it holds again or is withdrawn. A promise is flagged on its enquiry, its family and the family's card.
- Deleting a family or an enquiry takes its promises, and names them first. Deleting a language takes its claims and checks, and is refused while an enquiry lists it.

### What to add

- One addition is a letter and its capital, drawn or positioned in every included style that lacks them. A language never counts as unlocked if it needs a reader, or an included style was turned down for it.
- An enquiry's "What it would take" is chosen in the same way, with no budget, and lists the approvals that would still be lacking afterward.
- "Record as done" records just the work list, and never an approval. It skips positioning in a style that still lacks the parts.

### Enquiries

- An enquiry has a unique name, and at least one language or letter. Its text has up to 20,000 characters as typed, so a separate accent counts as one.
- In its language box, case and outer spaces are ignored, and accents can be left off unless that spells another language's name. The language with just that name comes first, and Enter picks it. A name that's already listed picks nothing. While the box holds anything but spaces, the form won't save, and trying says why.
- The text is prose, so `a-z`, `U+0151`, commas and ◌ are taken as spelled, and no capitals are added. A letter is a visible character with the accents straight after it, typed composed or apart. Private-use and unassigned characters count as visible. Spaces and other invisible characters are ignored, and an accent after one is a letter by itself.
- A text's language is never guessed. With none listed, each answer and reply says that only the text's letters were checked.
- Families are listed by their answer, then by fewest different letters lacking, in the languages and the text together, and then by name. One with no included style comes last.
- A family's **Details** marks what each style lacks in the text. The first three start open, unless the text has more than about 1,000 different letters.

### Editions and duplicates

- An edition is a copy, and doesn't follow later changes. It keeps the positioning and checks that still apply, advertises only the claims that hold for it, and has no promises.
- A duplicate is listed last in its family, and starts with no positioning and no approvals. So it supports just those of its source's languages that need neither. Its form has the usual preview, and saving is one step to undo.
- It inherits its source's rejections, and a reply then says "Based on a style that a native reader turned down on …". Staff also see the reader and the comments. That lasts through backups, editions and further duplicates, until the check is removed or replaced. In older saved data, which lacks this mark, it reads as the style's own rejection.
- Its name starts as the first that's free of "Black copy", "Black copy 2" and so on, and a blank or taken name is refused. "Included" starts as the source's is. The source is taken as it stands at the save, and if it has gone, nothing is added.

### Pasted lists

Any list can have characters, spans (`a-z`) and codes (`U+0100-017F`). Put a space between two spans, and between a span or a code and a plain character.

- A comma straight after a letter, accent, digit, span or code only separates, and any other is a character. So `!, ?` has a comma, and `xyz,.` has none. For a comma, put a space before it, or write `U+002C`.
- Glyph names (`Aacute`), bare numbers (`00E9`), and spans that run together (`a-zA-Z`) or mix cases (`А-я`) are refused. Names and numbers are recognized by a guess, which some get past.

A language's list has these rules too, and a style's doesn't.

- A character with accents typed after it is one letter, as in a text. A combination can also be written as `U+E000+U+0301`, which is how the page shows one on a private-use or unassigned character.
- An accent's code straight after a letter (`U+025B U+0301`) is refused, since it may be one letter or two. Write `ɛ́` for the combination, or `◌́` for the accent alone.
- A dash, tilde, square bracket or brace of any kind is refused, except as the dash of a span or a range. That rules out `а - я`, `가~힣` and `[a á b]`, but not the Japanese letter ー. To require such a sign, give its code, as the form does for one that's saved.
- A span or a range skips the codes that Unicode 17 hasn't assigned, so `Α-Ω` is 24 letters. Private-use codes count, and so does a code that's given alone.
- "Add capitals" adds each letter's capital. A Latin one may be a combination, as ǰ gets J̌, and a list with both i and ı also gets İ. Other letters with no capital character, such as ß, ΐ and ΰ, get none.

A list that's already saved keeps what it has, even a stray comma or an unassigned code.

### Saving, Undo and other tabs

- The browser has room for about 5 MB, and can lose its last minute of saves if it's killed. **Backups** downloads the register, opens a backup, or starts over. The last two first name the promises that they would end. Starting over with no families keeps the languages and enquiries.
- The last 50 steps can be undone, including those two, until the tab is closed or reloaded, or another tab saves. So Undo and Redo don't erase another tab's work.
- If a tab's save fails and another tab then saves, the first keeps showing its own register, which Backups can download. It can't save or undo an edit until it's reloaded. If it starts over or opens a backup, Undo brings back what the other tab saved.
- The forms for a style, a language and an enquiry save just what was edited in them, and keep what another tab saved meanwhile. If both changed the same name, note or text, the later save wins.
- The page asks before you leave an edition that isn't saved, or a form whose fields you've changed. Cancel doesn't ask, and the limits below have two more exceptions.
- If what's saved can't be read, the sample takes its place, and a warning offers the text as a download, unchanged, until someone confirms that it can be discarded. If there's no room for both, edits aren't saved until then, and the page says so.
- A backup or a saved register is refused if it has positioning without its parts, an approval of a letter that can't be set, or too long a text. A backup is also refused for a blank or repeated id or name, a letter that couldn't have been typed, an enquiry that asks for nothing, or an enquiry or a promise that names something absent.

## Limits

These can give a wrong answer.

- **A character that Unicode rewrites can get a wrong "Yes." or "No."** Languages and texts are put in Unicode's composed form, and a style's characters aren't. So a style with the ohm sign (U+2126) or Bengali U+09DC gets "No." for that very character, and one with just U+795E gets "Yes." for a name with its older form, U+FA19.
- Some lists are taken as spelled when they weren't meant so. That goes for short glyph names such as `at` and `a.ss01`, for `а … я`, and in a style's list for `а - я` and `!-~`. Check the count under the box.
- In an edition's picker, `Tatar` and Enter gives Crimean Tatar, and a name with a trailing space finds nothing.
- Every Hindi, Tamil or Thai syllable with a vowel sign needs its own positioning, even where the sign stands beside the letter.
- The page can't tell when a glyph was drawn or redrawn, or whether recorded work was really done. Last month's approval, entered after é was drawn, covers that é, and so may one in older saved data.
- No native reader has checked the sample's alphabets. Letters are shown in the browser's fonts, and not in yours.

These can lose work.

- A question such as "Delete Italic?" stays open after Back, and still acts on the family that it came from.
- A double click on "Promise it" or "Withdraw" does both, and so changes nothing.
- Ctrl+Z takes back the last saved step without saying which, even if you only meant to unpick a character.
- An open form goes without a question if another tab deletes its subject. "Add a–z" and "Add capitals" don't count as edits, so leaving after just those asks nothing.
- A family's Rename always saves its name, so an untouched form undoes another tab's renaming.
- If another tab deletes a letter from a ticked style while a report is being entered, that style silently drops out of the report.
- Of two saves from different tabs within a few milliseconds, one can be lost.

These leave something unsaid, or are slow.

- A preview doesn't mention lost positioning or approvals, unless a whole family loses a language.
- "What it would take" leaves out the work that a reader asked for.
- A table's search misses whatever its cells have shortened, such as ң under Languages.
- A family's Details can take 20 s if each of 12 styles lacks 20,000 different letters, or one letter has thousands of accents.

## What's proved, and what's only tested

The claims are in site/src/rules/. They hold for every input, in any call that returns, and they stop at three places.

- **They take characters and letters as given.** Reading lists, texts, fonts and backups is only tested, as are a letter's parts and capitals.
- **They don't cover the screens or the saving.** It's only tested that each control asks for the right change, that the screens show what the rules found, and that a change is made to the latest saved register. That ids differ isn't proved either, since they're random.
- **They don't cover Undo, Redo, opening a backup or starting over,** which can make a claim fail, break a promise or drop a rejection.

| Subject | Proved | Only tested |
|-|-|-|
| Answers | Each of the four answers is given exactly when the rules above say so, for a language or an enquiry. Every family is listed once, and never after a worse answer. A lacking letter counts as unpositioned exactly when its parts are there. | The wording, the marks, the order among equal answers, and whether a whole family is labeled "Missing characters" or "Needs positioning". |
| Privacy | The reason that a customer is given for a style and a language doesn't depend on the reader's name or comments. | That the rest of a reply doesn't. |
| Changes | Each does what it says, with no side effect but those above, and is refused only for the reasons in effects.stet, such as a taken name. Merging two tabs' lists keeps the edits of both. | That the forms use that merge, and that lists are in alphabetical order. |
| Positioning and checks | They appear only when recorded for that very style, or when an edition keeps them or a duplicate inherits a rejection. Positioning and approvals never outlast their characters, and an approval never passes to a letter that's drawn later. No edit to a style ends a rejection, except removing it or a report that's no older. | That each form records what was entered. |
| Claims and promises | An otherwise allowed change goes through exactly when every claim and promise that it costs was shown, and a preview lists exactly those. A claim that goes with its language or family doesn't count. A promise needs a "Yes.", and is found broken exactly when it lacks one. | A preview's reasons, its lists of other support lost or gained, and the wait for a second yes. |
| Editions | An edition has exactly what wasn't cut, gains no language in any style, and advertises exactly its family's claims that hold for it. | What "Cut the letters that these don't use" cuts. |
| Duplicates | Rules 6 and 7 hold, a duplicate supports just the languages given above, and its suggested name is free. | That the name is the first free one. |
| Plans | Recording a plan does just its work list. Of the languages found to lack letters, a plan names exactly those that it would unlock. | Finding what's lacking, the ranking, that "What it would take" is enough, and that a plan is the best. |

The search for a plan gives up after 2,000 steps for each budget, and knows one way to build each letter. The page says when either may have hidden a better plan.

The claims in site/src/app.stet limit which code can position a letter, record a check, write to storage, or save without asking. They also prove that an unreadable register is discarded only after a confirmation. That it's kept until then is only tested.

Speed is tested with 20 families of 12 styles, 400 languages and 100 promised enquiries. Forms have to keep up with a typist, and an enquiry has to open promptly.

## Working on the code

    stet test        # runs the tests, which takes some minutes
    stet prove       # proves the claims
    slow/speed.sh    # holds each speed test to 30 s, on a machine that isn't busy

The code is in site/src/.

- rules/ has the rules, with no vars or views. Start with style.stet, family.stet and changes.stet. A new kind of change also needs its effect written in effects.stet, which is kept apart from the code on purpose.
- store.stet has the ways to change the register, and Undo. It rests on saving.stet, which keeps the register in the browser, and on unreadable.stet.
- views/ draws the screens, and sample/ is the first visit's foundry.
- Most tests are beside their code. Those of the whole page are in app.tests, controls.tests, two_tabs.tests, undo.tests and speed.tests, and the steps that they share are in views/helpers.tests.

The page uses Stet's look, data tables, dialogs, tabs, menus, toasts, tooltips, shortcuts, MultiSelect, file buttons, icons and undo. The question at the top has native selects and not a combobox, since they size themselves to sit in a sentence and can already be searched by typing. Files are read at once and never sent, so there's no upload queue.
