// A chart of what each number of additions could unlock, and the plan for the one that's chosen.
import icons { Icon }
import ../rules/additions { work_lines }
import ../rules/family { Family }
import ../rules/notation { display_spaced }
import ../rules/plans { Plan }
import ../rules/wording { and_list }
import ../store
import ./clipboard

pub view Planner(family: Family, plans: [Plan]) {
  var budget = 5
  live tallest = max(1, plans.map(plan => plan.unlocks.size + plan.readies.size).max() else 0)

  <div class="planner">
    <div class="card">
      <h2>"How many additions can you make?"</h2>
      <p class="muted">
        "Pick a number. Its bar shows how many languages that would unlock. A letter and its capital, in every style, count as one."
      </p>
      <div class="chart" role="group" aria-label="Number of additions">
        for at, plan in plans key at {
          <button
            class="plain"
            aria-pressed={@budget == at + 1}
            aria-label="With {at + 1}: unlock {plan.unlocks.size}"
            on.click={@budget = at + 1}
          >
            <span class="track">
              <span class="gain">"+{plan.unlocks.size}"</span>
              <span class="readied" style.height="{plan.readies.size * 85 / @tallest}%"></span>
              <span class="unlocked" style.height="{plan.unlocks.size * 85 / @tallest}%"></span>
            </span>
            <span class="budget">{at + 1}</span>
          </button>
        }
      </div>
      if plans.any(plan => not plan.readies.is_empty()) {
        <p class="muted key">
          <span class="readied"></span>"Would have its letters, and still need a reader"
        </p>
      }
    </div>
    <PlanCard family={family} plan={plans[@budget - 1]} budget={@budget}/>
  </div>
}

view PlanCard(family: Family, plan: Plan, budget: Int) {
  live count = plan.additions.size.with_noun("addition", "additions")

  <div class="card plan" aria-live="polite" tabindex="-1">
    if plan.additions.is_empty() {
      <h2>
        if plan.is_best { "Nothing is within " } else { "Nothing was found within " }
        {budget.with_noun("addition", "additions")}
      </h2>
      <p class="muted">
        if plan.is_best {
          "Every language that's left needs more than that."
        } else {
          "Not every choice could be tried."
        }
        " The ranking below shows the nearest."
      </p>
    } else {
      <h2>"{@count} would unlock {plan.unlocks.size.with_noun("language", "languages")}"</h2>
      <ul class="sorts">
        for addition in plan.additions {
          <li data-work={addition.work} data-tip="{addition.work.verb} {addition.codes()}">
            <span>{display_spaced(addition.letters())}</span><small>{addition.work.verb}</small>
          </li>
        }
      </ul>
      <ul class="row unlocks">
        for language in plan.unlocks { <li class="badge success">{language.name}</li> }
      </ul>
      mended = plan.unlocks.filter(it => family.advertised.has(it.id)).map(it => it.name)
      if not mended.is_empty() {
        <p class="mends">"That would make good what's advertised for {and_list(mended)}."</p>
      }
      if not plan.readies.is_empty() {
        <p class="readies">
          "{and_list(plan.readies.map(it => it.name))} would then need only a native reader."
        </p>
      }
      <p class="muted assurance">
        if plan.is_best {
          "No choice of {budget} from the ranking would unlock more."
        } else {
          "This is the best that was found. Not every choice could be tried."
        }
      </p>
      <footer class="row">
        <button
          class="primary"
          on.click={store.hold("Record {@count} as done", [
            :in_family(family.id, :make_additions(plan.additions)),
          ])}
        >
          "Record as done…"
        </button>
        <button
          class="ghost"
          on.click={clipboard.copy_text(
            work_lines(family, plan.additions).join("\n"),
            "the work list",
          )}
        >
          <Icon name={icons.copy_icon}/>
          "Copy the work list"
        </button>
      </footer>
    }
  </div>
}
