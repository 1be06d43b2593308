# Coverage Register

A type foundry's register of fonts, character sets and languages. It answers "does this family cover my language?" style by style, checks what the foundry advertises, and finds the few additions that would unlock the most languages.

It's a web page with no server, written in Stet, whose pages are experimental. It needs Node 22.15 or later to build, and has been tried only in Chromium.

    stet run --watch    # serves it at http://127.0.0.1:8080
    stet test           # runs the tests
    stet prove          # proves the claims
    stet release        # writes the site to site/dist. Have its host answer every path with index.html

## Using it

A first visit has an imaginary foundry, with three families, 64 languages and two claims that are wrong. Choose a family and a language at the top to get an answer, and a reply to copy. Then open a family.

| Tab | What it's for |
|-|-|
| Coverage | Every language against every included style, and which are advertised |
| What to add | The best 1 to 12 additions, and a ranking of everything that's missing |
| Styles | Pasting a style's list, as characters, spans (`a-z`) or codes (`U+0100-017F`), or reading it from a .ttf or .otf |
| Characters | Adding characters, and seeing which claims a deletion would break |
| Accents | Recording that a separate accent has been positioned on its letter |
| Readers | Recording what a native reader said about a style |

**Cut a smaller edition** makes a new family from some of the styles and characters. **Languages** has each language's requirements. An edit that would break an advertised claim shows which, before it's made, and the last 50 steps can be undone.

The register is saved only in the browser, which has room for about 5 MB. **Backups** downloads it, opens one, or clears the sample.

## The rules

The brief's three:

1. **A family supports a language only if every included style does.** A family with no included style supports nothing.
2. **A letter and a separate accent count only when their positioning is recorded as done,** for that letter in that style. So é needs its own character, or else e, an acute and that record.
3. **Characters alone never satisfy a required reader's check.** Each style needs its own approval.

Where the brief is silent, the page takes the cautious side.

- Deleting a character erases the positioning that used it. Putting it back doesn't bring that back, though Undo does.
- A reader can check a style only once it can set the whole language. The approval covers the letters that they saw, so it goes out of date if the language gains a letter, or the style loses one of them. The page can't tell that a glyph was redrawn.
- A new check of a style replaces the last one. Checks are ignored while their language doesn't require a reader.
- A claim that fails stays advertised, and is flagged, until someone withdraws it.
- An edition is a copy, and doesn't follow later changes. It keeps the positioning and approvals that still apply, and advertises only the claims that hold for it.
- One addition is a letter and its capital, drawn or positioned in every included style that lacks them. A language that needs a reader is never counted as unlocked.
- Glyph names such as `Aacute` are refused, so that they aren't read as letters. They're recognized by a guess, which a short one such as `at` gets past.

## What's proved

These hold for every input. The claims are in site/src/rules/.

- A family is said to support a language exactly when it has an included style, and each of those has every letter or its recorded positioning, and an approval of all those letters if one is required (style.stet, family.stet). The answer's "Yes" follows that (answers.stet).
- Positioning is never on record for parts that the style lacks, and an approval never covers a letter that it can't set. Working out a letter's parts is only tested.
- Adding characters to a style records no positioning, and never changes whether it supports a language that needs a reader. Deleting removes just the characters that were asked for, and never wins the style a language.
- Given the register before and after a change, the preview's list has exactly the advertised claims that fail after it and didn't before (register.stet, impact.stet). Working out the register after a change is only tested.
- An edition's styles and characters include none that were cut, and it advertises exactly those of its family's claims that hold for it (editions.stet). That it keeps everything else is only tested.
- Each language that a plan promises is unsupported now, is supported once the plan's additions are made, and needs no reader (plans.stet).

## What's only tested

- That a plan is the best one. The search is compared with trying every subset on generated cases. It gives up after 2,000 steps for each budget, and the page says when it has.
- The ranking, whose promises are tried on generated families.
- Reading pasted lists, font files and backups.
- Everything on the screen, with saving, Undo and two tabs at once. The tests use the page as a person would, and read back its figures.

The sample's alphabets were written from general knowledge, and no native reader has checked them. Letters are shown in the browser's fonts, and not in the foundry's.

## The code

site/src/rules/ has the rules, with no vars or views. store.stet saves the register, views/ draws it, and sample/ is the first visit's foundry.

The page uses Stet's look, data tables, dialogs, tabs, menus, toasts, tooltips, shortcuts, MultiSelect, file buttons, icons and undo. The question at the top has native selects and not a combobox, since they size themselves to sit in a sentence and can already be searched by typing. Files are read at once and never sent, so there's no upload queue.
