// A type foundry's register of which fonts support which languages. The rules are in rules/, the
// saved register is in store.stet, and these are the screens.
import calls { CallError }
import ./views/edition_screen
import ./views/family_screen
import ./views/languages_screen
import ./views/layout { Layout, NotFound }
import ./views/overview

view UnknownAddress(_error: CallError) at else in Layout { <NotFound what="page"/> }
