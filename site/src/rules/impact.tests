import ./changes { Change, Refusal, applied, applied_as_shown, in_style }
import ./family { Family }
import ./helpers {
  acute, characters, enquiry_for, family_of, language_with, picked, report, style_with,
}
import ./language { Language }
import ./promise_impact { promise_impact }
import ./promise_stakes { Audit }
import ./prose { letters_in }
import ./register { Promise }
import ./style { Duplicate }

fn example() -> Register {
  styles = [style_with("a b"), style_with("a b", name: "Italic"), style_with("a b", name: "Bold")]
  languages: List<Language> = [
    language_with("a", name: "Advertised"),
    language_with("c", name: "Next"),
    language_with("a b", name: "Quiet"),
  ]

  Register { families: [family_of(styles, advertised: ["Advertised"])], languages }
}

test "a change's broken claims, quiet losses and gains are told apart" {
  swaps = ["Regular", "Italic", "Bold"].map(id => in_style("test", id, :replace(characters("c"))))
  found = impact(example(), applied(example(), swaps))
  expect found.failing.map(it => (it.language, it.why))
    == [("Advertised", "Regular, Italic and Bold: Missing a.")]
  expect found.lost == ["Quiet"] and found.gained == ["Next"]
}

test "a change to a language names the families that it affects" {
  after = applied(example(), [:save_language(language_with("b", name: "Next"))])
  expect impact(example(), after) == Impact { failing: [], lost: [], gained: ["Test Sans"] }
}

// The plain way, which tries every family against every language, before and after.
fn slow_impact(before: Register, after: Register) -> (List<Claim>, List<Text>, List<Text>) {
  var lost = List<Text>(), gained = List<Text>()
  for family in after.families {
    earlier = before.family(family.id) else continue
    for language in after.languages {
      did = before.supported_by(earlier).any(it => it.id == language.id)
      does = family.supports(language)
      name = if before.languages == after.languages { language.name } else { family.name }
      if does and not did { gained.push(name) }
      if did and not does and not family.advertised.has(language.id) { lost.push(name) }
    }
  }

  (after.failing_claims().filter(it => not before.failing_claims().has(it)), lost, gained)
}

// Any kind of change, to one of two families, three styles and three languages.
fn drawn_change(register: Register, numbers: [u8; 4]) -> Change {
  [kind, where_to, which, bits] = numbers
  (family_id, style_id) = ("F{where_to % 2}", "S{where_to % 3}")
  list = picked(["a", "e", "é", acute], bits | (bits >> 4))
  language =
    language_with("a {picked(["e", "é"], bits)}", name: "L{which % 3}", needs_reader: bits > 180)
  saved = register.language(language.id) else language
  match kind % 17 {
    0 => :save_language(language)
    1 => :remove_language(language.id)
    2 => :add_family(Family { id: family_id, name: family_id, advertised: Set.of([language.id]) })
    3 => :remove_family(family_id)
    4 => :in_family(family_id, :advertise(language.id))
    5 => :in_family(family_id, :withdraw(language.id))
    6 => :in_family(family_id, :add_style(style_with(list, name: style_id)))
    7 => :in_family(family_id, :remove_style(style_id))
    8 => in_style(family_id, style_id, :rename("Renamed {bits}"))
    9 => in_style(family_id, style_id, :include(bits % 2 == 0))
    10 => in_style(family_id, style_id, :replace(characters(list)))
    11 => in_style(family_id, style_id, :position("é"))
    12 => in_style(family_id, style_id, :unposition("é"))
    13 => in_style(family_id, style_id, :remove_check(language.id))
    14 => :in_family(family_id, :duplicate_style("S{which % 3}", Duplicate {
      id: style_id,
      name: style_id,
      is_included: bits % 2 == 0,
    }))
    else => in_style(family_id, style_id, :record_check(saved, report(is_approved: bits % 2 == 0)))
  }
}

test "a preview is the same as one that tries every family against every language" (
  steps: List<[u8; 4]>,
) {
  styles = [style_with("a e é {acute}", name: "S0"), style_with("a e {acute}", name: "S1")]
  start = Register {
    families: ["F0", "F1"].map(id => Family {
      ..family_of(styles, advertised: ["L0", "L1"]),
      id,
      name: id,
    }),
    languages: [
      language_with("a e", name: "L0"),
      language_with("a é", name: "L1"),
      language_with("a", name: "L2"),
    ],
  }

  var register = copy start
  for numbers in steps {
    after = applied(register, [drawn_change(register, numbers)]) catch _ { continue }
    for before in [register, start] {
      found = impact(before, after)
      expect (found.failing.map(it => it.claim), found.lost, found.gained)
        == slow_impact(before, after)
    }

    register = after
  }
}

// The promises that fail, by the ticket's words.
fn slow_broken(register: Register) -> Set<Promise> {
  register.promises.filter(promise => {
    styles = (register.family(promise.family) else panic("its family has gone")).included()
    enquiry = register.enquiry(promise.enquiry) else panic("its enquiry has gone")
    languages =
      enquiry.languages.map(id => register.language(id) else panic("its language has gone"))
    styles.is_empty()
      or styles.any(
        style => languages.any(it => not style.supports(it))
          or letters_in(enquiry.text).any(it => not style.can_set(it))
      )
  })
}

// One of those changes, or any kind to one of three enquiries and its promises.
fn drawn_change_with_enquiries(register: Register, numbers: [u8; 4]) -> Change {
  [kind, where_to, which, bits] = numbers
  promise = Promise { family: "F{where_to % 2}", enquiry: "E{which % 3}" }
  match kind % 24 {
    0 | 1 => :save_enquiry(
      enquiry_for(
        picked(["L0", "L1", "L2"], bits).words().list().map(it => Text(it)),
        text: picked(["a", "e", "é"], bits >> 3),
        name: promise.enquiry,
      )
    )
    2 => :remove_enquiry(promise.enquiry)
    3 | 4 => :promise(promise)
    5 => :withdraw_promise(promise)
    else => drawn_change(register, numbers)
  }
}

test "a save goes through just when it was shown each promise that it breaks or takes" (
  steps: List<[u8; 4]>,
) {
  styles = [style_with("a e é {acute}", name: "S0"), style_with("a e é {acute}", name: "S1")]
  var register = Register {
    families: ["F0", "F1"].map(id => Family { id, name: id, styles }),
    languages: [language_with("a e", name: "L0"), language_with("a é", name: "L1")],
    enquiries: [enquiry_for(["L0"], name: "E0"), enquiry_for([], text: "é", name: "E1")],
    promises: Set.of([("F0", "E0"), ("F0", "E1"), ("F1", "E1")].map(((family, enquiry)) => Promise {
      family,
      enquiry,
    })),
  }

  for numbers in steps {
    change = drawn_change_with_enquiries(register, numbers)
    after = applied(register, [change]) catch _ { continue }
    broken = slow_broken(after).difference(slow_broken(register))
    taken =
      register.promises.difference(after.promises).filter(it => change != :withdraw_promise(it))
    preview = promise_impact(Audit(register), after)
    expect Set.of(preview.broken.map(it => it.promise)) == broken
    expect Set.of(preview.taken.map(it => it.promise)) == taken
    (claims, lost) = (after.failing_claims(), broken.union(taken))
    expect applied_as_shown(register, [change], claims, lost) == after
    for hidden in lost {
      expect applied_as_shown(
        register,
        [change],
        claims,
        lost.filter(it => it != hidden),
      ) fails Refusal.unshown_promise
    }

    register = after
  }
}
