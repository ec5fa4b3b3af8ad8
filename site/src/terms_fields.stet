// The fields for a production's terms, which are the same for starting one and for changing it.
import editing { Draft }
import icons { Icon }
import ../../share/money { Currency }
import ../../src/terms { Partner, Terms }
import ./figures { percent }
import ./layout { Field }

pub view TermsFields(edit draft: Draft<Terms>) {
  live total = @draft.partners.sum(partner => partner.percent.value()?.units else 0)

  <div class="card stack">
    <Field label="Title" value={edit @draft.title} placeholder="Swan Lake" required/>
    <div class="columns">
      <Field label="Base budget" value={edit @draft.budget} inputmode="decimal" required/>
      <label>
        "Currency"
        <select value={edit @draft.currency}>
          for currency in Currency.all {
            <option value={currency.name}>"{currency.label} ({currency.code})"</option>
          }
        </select>
      </label>
    </div>
  </div>
  <div class="card stack">
    <hgroup>
      <h2>"Partners"</h2>
      <p>
        "Each company pays its percentage of the base budget. Its representative signs in with the address that you give here, and answers for it. That can be you, or can wait."
      </p>
    </hgroup>
    for i, partner in @draft.partners {
      <PartnerFields
        number={i + 1}
        partner={edit @draft.partners[i]}
        is_removable={@draft.partners.size > 2}
        on.remove={_ = @draft.partners.remove(i)}
      />
    }
    <div class="row">
      <button
        type="button"
        disabled={@draft.partners.size >= 12}
        on.click={add_partner(edit @draft)}
      >
        <Icon name={icons.plus}/>
        "Add a partner"
      </button>
      <PercentTotal hundredths={@total}/>
    </div>
  </div>
}

fn add_partner(edit draft: Draft<Terms>) { draft.partners.add().id.set(Random.below(1 << 50)) }

view PartnerFields(number: Int, edit partner: Draft<Partner>, is_removable: Bool, on.remove) {
  <div class="partner">
    <Field label="Company {number}" value={edit @partner.name} required/>
    <Field
      label="Percentage"
      aria-label="Percentage {number}"
      value={edit @partner.percent}
      inputmode="decimal"
      required
    />
    <Field
      label="Representative's email"
      aria-label="Representative's email {number}"
      value={edit @partner.representative}
      type="email"
    />
    <button
      type="button"
      class="ghost icon"
      aria-label="Remove company {number}"
      disabled={not is_removable}
      on.click={on.remove()}
    >
      <Icon name={icons.x}/>
    </button>
  </div>
}

view PercentTotal(hundredths: Int) {
  <output
    class="status end"
    class.success={hundredths == 10_000}
    class.warning={hundredths != 10_000}
  >
    if hundredths == 10_000 {
      "Adds up to 100%"
    } else if hundredths < 10_000 {
      "{percent(10_000 - hundredths)} left to share out"
    } else {
      "{percent(hundredths - 10_000)} too much"
    }
  </output>
}
