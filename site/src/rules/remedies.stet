// What it would take for a family to meet one enquiry.
import ./additions { Addition, shortfall, work_lines }
import ./changes { applied }
import ./family { Family }
import ./language { Language }
import ./needs { Needs }
import ./register { Register }
import ./wording { and_list }

// The names of a language, and of the styles that a reader of it has to approve.
pub data Approvals { language: Text, styles: List<Text> }

// `approvals` has those that would still be needed once the additions were made.
pub data Remedy { additions: List<Addition>, approvals: List<Approvals> }

pub fn remedy(family: Family, needs: Needs) -> Remedy {
  // The text asks for letters as a language does, and for no reader.
  var wanted = copy needs.languages
  if not needs.letters.is_empty() {
    wanted.push(Language { id: "", name: "", letters: needs.letters })
  }

  additions = shortfall(family, wanted).additions
  done = applied(Register { families: [family] }, [
    :in_family(family.id, :make_additions(additions)),
  ]) catch _ {
    panic("additions to a family that's there are never refused")
  }

  styles = done.families[0].included()
  approvals = needs.languages.map(language => Approvals {
    language: language.name,
    styles: styles.filter(style => not style.supports(language)).map(style => style.name),
  })

  Remedy { additions, approvals: approvals.filter(it => not it.styles.is_empty()) }
}

// The work comes first, since a reader can check a style only once it has every letter.
pub fn Remedy.lines(self, family: Family) -> List<Text> {
  var lines = work_lines(family, @additions)
  if lines.is_empty() { lines.push("There's nothing to draw or position.") }
  for approval in @approvals {
    lines.push(
      "{and_list(approval.styles)}: Get a native reader's approval for {approval.language}"
    )
  }

  if @approvals.is_empty() { lines.push("No reader is needed.") }
  lines
}
