# Reviews

## 2027-01-09, of 343dc8c

I read all of the rules and screens, and used the page in Chromium. I tried odd spans, codes and scripts in lists and texts, duplicates, two tabs, a frozen tab, Back from another site, full storage, and replacing the register and getting it back.

These were fine: ten real fonts had the same character counts as fontconfig gives. With Korean (11,172 letters), Chinese (20,992) and seven styles of 7,103 characters, no step took over 1.5 s. A frozen tab, and one that came Back, kept the other tab's work. Duplicate fits a phone, a double click on Save adds one style, and a failing promise takes away the green tick.

### Bugs, worst first

Each starts from the sample, and was seen in Chromium.

**1. After a save fails for lack of room, Undo in that tab erases what another tab has saved since.**

- Input: in tab A, add a family with the style `U+0020-007E U+3400-9FFF U+AC00-D7A3`. Duplicate it until "Your changes couldn't be saved on this device" shows, which was the 33rd time. In tab B, open Marlin Grotesk's Readers, and record Polish in Regular as "It needs work". That's saved: after a reload, Polish is "Not in every style." In tab A, press Undo, to take back the duplicate that didn't fit.
- Right: the rejection stays, or someone is warned first. README.md says that a rejection stands until it's removed or replaced, and when there's room, another tab's save turns Undo off so that it can't erase that work.
- Did: the rejection is gone from both tabs and from storage, and Marlin's answer for Polish is "Yes." again. Neither tab warns, A's notice goes, and B can't undo it.

**2. Starting over says that Undo can bring everything back, but any save in another tab ends that for good.**

- Input: add a family, and open a second tab. In the first, choose Backups, "With no families". It says "Undo can bring back what's here now, until you close or reload this tab." Choose Replace. In the second tab, rename Danish. Go back to the first.
- Right: the families can be brought back, since that tab wasn't closed or reloaded, or else the question doesn't promise it. README.md also says that the last 50 steps can be undone, with no exception.
- Did: Undo is disabled, with no notice. The second tab can undo only its rename, so all four families are lost. Opening a backup makes the same promise.

**3. A character that Unicode rewrites isn't matched with itself, which gives a wrong "No." or a wrong "Yes."**

- Input: paste `U+09A1 U+09A2 U+09AF U+09DC U+09DD U+09DF` as a new family's only style, and as a new language. The last three are the everyday Bengali letters ড়, ঢ় and য়.
- Right: "Yes." By rule 2, a letter that has its own character needs no positioning.
- Did: "No.", with "Missing ড় ঢ় য়." What to add asks for an accent to be drawn, and for all three to be positioned.
- Enquiries have it too. A style with `0-9 U+2126` gets "No." for the text `10 Ω`, typed with that very ohm sign. The other way round, a style with just `U+795E U+7530` gets "Yes." for a Japanese name typed as U+FA19 U+7530. It lacks U+FA19, an older form of U+795E that names still use.

**4. The Greek alphabet, written as spans, asks for a character that doesn't exist.**

- Input: add a language whose letters are `Α-Ω α-ω`, in Greek. Ask whether Marlin Grotesk, which supports the sample's Greek, covers it.
- Right: "Yes.", or else the list is refused. Unicode has no character at U+03A2, between Ρ and Σ.
- Did: the form counts "50 letters", where there are 49. The answer is "No.", with "Missing U+03A2.", and What to add ranks "Draw U+03A2".

**5. In a language, an accent on a private-use letter counts without being positioned.**

- Input: add a language with `a`, and U+E000 typed with U+0301 straight after it. Add a family whose style has `a-z U+E000 U+0301`, and position nothing.
- Right: "No.", by the spec's rule on separate accents. An enquiry with the same text does get "No."
- Did: the form counts "3 letters", and the answer is "Yes.", with "Has every letter."

### For the owner to decide

I saw each of these. They may be deliberate, but could hurt someone.

- **A duplicate doesn't support the same languages straight away,** as the ticket asks. This is the question at the top of README.md. Duplicating Marlin's Italic with the form as it opens breaks the Bulgarian and Polish claims, after a second yes.
- **A customer is told of a rejection that never happened.** After that duplicate, the reply for Serbian says "Italic copy: A native reader turned it down on 2026-07-09.", which is before the style existed.
- **Ctrl+Z takes back a saved step without saying which.** Add a style, pick ½ under Characters, and press Ctrl+Z to unpick it. The ½ stays picked, and the new style goes. Pressing Delete then clears Redo, so the style is lost.
- **A span with spaces is three characters.** A language typed as `а - я` needs only а, я and a dash, so a style with just those gets "Yes." Only the count of "3 letters" shows it.
- **Short glyph names are read as their spelling,** as README.md warns. A style pasted as `at ae a.ss01` gets seven characters, and neither @ nor æ.
- **An open form goes without a question if another tab deletes its subject.** An enquiry's unsaved text was lost that way, and Undo in the other tab didn't bring the form back.

## 2027-01-09, a second look, of bd72152

The code is the same as above, so I didn't try those bugs again. I used the release build in Chromium, with mouse and key events. I tried the language picker, the language form's buttons, the tables' searches, editions, plans, readers' checks, double clicks, Back under an open question, and damaged files.

These were fine:

- On 40 random registers, 480 answers and 40 editions with their previews matched a separate model of the rules. Plans of up to six additions matched trying every subset, except for six that said "Not every choice could be tried."
- A style of 50,448 characters came back unchanged from its form. Backups with it, and with languages of some 84,000 letters in all, were accepted.
- A backup that was empty, doubled or cut short was refused. A font that was cut short was refused, or else gave its full count. An unreadable register stayed through edits and Undo, with two tabs open.
- With 666 languages, Korean and Chinese among them, and 12 included styles, What to add took under 5 s.

### Bugs, worst first

Each starts from the sample, and was seen in Chromium.

**1. An enquiry drops or swaps a language that's typed by its full name, and then says "Yes."**

- Input: add an enquiry, and name it. Under "Their languages", type `Danish` and Enter, and then `Polish ` and Enter, with a space after it, as a pasted word often has.
- Right: Polish is listed, or the form stays open. Fable lacks 16 Polish letters, so its answer is "No."
- Did: the picker says "No language has that name.", and that Enter saves the enquiry with Danish alone. Fable comes first with "Yes.", and can be promised. `Slovenian` and `Polish, Czech` are dropped in the same way. So is an exact `Polish`, with no message at all, if it's still in the box when Add is clicked.
- Also, `Tatar` and Enter lists Crimean Tatar, though the register has a language called just Tatar. Halden gets "Yes.", and can be promised, with no Cyrillic at all. In each case, only the list of languages shows what happened.

**2. "Add capitals" leaves some out, which gives a wrong "Yes."**

- Input: add a language Romani with `a-z č ǰ š ž`, and press "Add 29 capitals". Add ǰ to Halden's included styles.
- Right: "No.", by the spec's rule on separate accents. The capital of ǰ is J̌, a J with a caron, which Halden hasn't positioned. The same button does add J́ for j́, and X̌ for x̌.
- Did: J̌ isn't added, and the button goes, as if no capital were left. The answer is "Yes.", with "Has every letter." With J̌ typed by hand, it's "No." The letter ẖ gets no capital either.
- Also, Gagauz, `a-z ä ç ê ı ö ş ţ ü`, gets one I for both i and ı, and no İ. With İ deleted from Halden, Turkish is "No.", and Gagauz is still "Yes."

**3. After Back, "Delete Italic?" sits over one family and deletes another's style.**

- Input: click Marlin Grotesk, Styles, Families, Halden Text, Styles, and Italic's Delete. Press the browser's Back twice, and then "Go ahead".
- Right: the question closes with its screen, or names its family.
- Did: it stays open over Marlin's Regular and Italic, says "This breaks no advertised claim.", and never names Halden. Marlin's Italic stays, and Halden's goes, with no notice.

**4. A table's search misses whatever its cells have shortened.**

- Input: search Halden's ranking, under What to add, for `Ukrainian`. Search Languages for `ң`.
- Right: the 34 additions that Ukrainian needs. Kazakh, Kyrgyz and Tatar, which all list ң.
- Did: six additions, each saying "33 to go", and "No results".

**5. A double click on "Promise it" leaves no promise.**

- Input: add the ticket's "Brewery" enquiry, and double-click Fable's "Promise it", with 150 ms between the clicks.
- Right: one promise. A double click on "Create the edition", "Go ahead" or "Stop advertising" acts once.
- Did: the promise is made and withdrawn, with no notice, so no later edit would warn of it. A double click on "Withdraw" leaves the promise in place.

**6. Two forms break README.md's rules for forms.** Little is lost by either.

- Input: edit Russian, press "Add a–z" and "Add 26 capitals", and then press Escape, or reload. Right: "The page asks before you leave a form … that isn't saved." Did: the 52 letters go without a question.
- Input: open Rename on Fable, rename it "Fable Poster" in another tab, and save the first form untouched. Right: "A form saves just what was edited in it". Did: the name goes back to "Fable Display".

### For the owner to decide

I saw each of these too.

- **A preview doesn't say that positioning or an approval will be lost, unless a whole family loses a language.** Taking ẹ out of Halden's Regular shows just "This breaks no advertised claim." It erases the positioning of ẹ́ and ẹ̀, and Yoruba goes from the only style that had it.
- **"What it would take" leaves out the work that a reader asked for.** For Serbian in Marlin it says "There's nothing to draw or position.", and to get an approval, though the reader turned down Italic's п and т.
- **A rejection can be recorded for fewer styles than were ticked.** Tick both of Marlin's styles for Polish, with "It needs work", while another tab deletes ą from Italic. Italic drops out of the form without a message, and keeps its earlier reader's report.
- **Every Hindi, Tamil or Thai syllable with a vowel sign needs its own positioning.** A style with all of Devanagari is told "Accents aren't positioned" for का and भी, whose signs stand beside the letter. So each new text can need new records.
- **Other ways to write a span are read as three characters,** like the spaced one above. They include `가~힣`, `ぁ〜ん`, `!-~`, and `а‐я` with the hyphen U+2010.
