// The partners and their representatives.
import browser
import fields
import icons { Icon }
import extra/data_table
import widgets/toasts
import ../../src/consents
import ../../src/productions
import ./change_card { ChangeCard }
import ./company { CompanyName }
import ./figures { amount, percent }
import ./production_layout { ProductionLayout }

data PartnerRow { id: Int, company: Text, weight: Int, representative: Text? }
PartnerRow is fields.Fields

view PartnersScreen(id: Text) at "/productions/{id}/partners" in ProductionLayout {
  live production = await Server.productions.one(id)
  live waiting = await Server.consents.waiting(id)
  live terms = @production.terms
  live rows = @terms.partners.map(partner => PartnerRow {
    id: partner.id,
    company: partner.name,
    weight: partner.percent.units,
    representative: partner.representative.map(address => "{address}"),
  })

  live columns = [
    data_table.column("company", "Company", cell_class: "wrap"),
    data_table.column("representative", "Representative"),
    data_table.column("weight", "Percentage"),
  ]
  live table = data_table.table(@rows, row => "{row.id}", @columns)

  <title>"Partners · {@terms.title}"</title>
  if @waiting is some(change) {
    <ChangeCard id={id} production={@production} change={change}/>
  }
  <header>
    <hgroup>
      <h2>"Partners"</h2>
      <p>"They share a base budget of {amount(@terms.budget.cents, @terms.currency)}."</p>
    </hgroup>
    if @production.is_manager {
      <a class="button" href="/productions/{id}/partners/edit">
        <Icon name={icons.pencil}/>"Change the terms"
      </a>
    }
  </header>
  <data_table.Table table={@table} label="Partners" class="partners">
    view cell(row, field) {
      match field {
        "company" => <CompanyName production={@production} name={row.company}/>
        "weight" => "{percent(row.weight)}"
        _ if row.representative is some(address) => "{address}"
        else => <span class="warning">"Nobody yet"</span>
      }
    }
  </data_table.Table>
  if @production.is_manager { <Invitation id={id} title={@terms.title}/> }
}

view Invitation(id: Text, title: Str) {
  action copy_invitation() {
    skip if running

    link = "{window.location.origin}/productions/{id}"
    message = "I've named you as your company's representative for {title}. Sign in or create an account with this email address, at {link}"
    if await Clipboard.write(message) {
      toasts.show("Copied. Paste it into an email to each representative.", kind: :success)
    } else {
      toasts.show("This browser wouldn't copy it. Send them {link}", kind: :error, duration: 0s)
    }
  }

  <div class="card stack">
    <h2>"Bring the representatives in"</h2>
    <p>
      "A representative sees this production as soon as they sign in with the address above. Anyone else who opens its link is shown nothing."
    </p>
    <div>
      <button on.click={copy_invitation()}><Icon name={icons.link}/>"Copy an invitation"</button>
    </div>
  </div>
}
