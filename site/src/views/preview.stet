// What a change would do to the claims, the promises and the other languages.
import icons { Icon }
import ../rules/impact { FailingClaim, Impact, most_explained }
import ../rules/promise_impact { PromiseImpact }
import ../rules/promise_names { NamedPromise }
import ../rules/register { Promise }
import ../rules/wording { and_list }

pub view Preview(impact: Impact, promises: PromiseImpact = PromiseImpact {}) {
  <div class="preview" role="status">
    if impact.failing.is_empty() {
      <p class="safe" class.success={promises.is_empty()}>
        if promises.is_empty() { <Icon name={icons.check}/> }
        "This breaks no advertised claim."
      </p>
    } else {
      <FailingClaims failing={impact.failing}/>
    }
    <LostPromises promises={promises.broken} fate="would fail" why={promises.why}/>
    <LostPromises promises={promises.taken} fate="would go with it" why={Map()}/>
    if not impact.lost.is_empty() {
      <p class="lost">"Support lost, though not advertised: {and_list(impact.lost)}."</p>
    }
    if not impact.gained.is_empty() {
      <p class="gained">"Support gained: {and_list(impact.gained)}."</p>
    }
  </div>
}

view FailingClaims(failing: [FailingClaim]) {
  <div class="broken">
    <p class="danger">
      <Icon name={icons.triangle_alert}/>
      <strong>
        "{failing.size.with_noun("advertised claim", "advertised claims")} would fail"
      </strong>
    </p>
    if failing.size <= most_explained {
      <Reasons failing={failing}/>
    } else {
      for (family, names) in by_family(failing) key family {
        <div class="names">{names.join(", ")} " " <span>"in {family}"</span></div>
      }
      <details><summary>"Why each fails"</summary><Reasons failing={failing}/></details>
    }
  </div>
}

view Reasons(failing: [FailingClaim]) {
  <ul>
    for item in failing key item.claim {
      <li><b>{item.language}</b>" " <span>"in {item.family}"</span><small>{item.why}</small></li>
    }
  </ul>
}

view LostPromises(promises: [NamedPromise], fate: Str, why: Map<Promise, Text>) {
  if promises.is_empty() { return }
  <div class="broken failing-promises">
    <p class="danger">
      <Icon name={icons.triangle_alert}/>
      <strong>"{promises.size.with_noun("promise", "promises")} {fate}"</strong>
    </p>
    <ul>
      for item in promises {
        <li>
          <b>{item.enquiry}</b>" " <span>"was promised {item.family}"</span>
          if why.get(item.promise) is some(reason) { <small>{reason}</small> }
        </li>
      }
    </ul>
  </div>
}

fn by_family(failing: [FailingClaim]) -> List<(Text, List<Text>)> {
  var names = Map<Text, List<Text>>()
  for item in failing { names.get_or_insert(item.family, []).push(item.language) }
  names.into_list()
}
