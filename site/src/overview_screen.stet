// A production's first screen, with its totals and its additions.
import icons { Icon }
import ../../share/money { Currency }
import ../../src/additions
import ../../src/balances
import ../../src/commitments { Commitment }
import ../../src/consents
import ../../src/productions
import ./addition_cards { AdditionCards }
import ./change_card { ChangeNotice }
import ./commitments_table { CommitmentsTable }
import ./company { is_own_id }
import ./figures { OwingOrCredit, amount }
import ./production_layout { ProductionLayout }

view OverviewScreen(id: Text) at "/productions/{id}" in ProductionLayout {
  live production = await Server.productions.one(id)
  live rows = await Server.commitments.list(id)
  live additions = await Server.additions.list(id)
  live waiting = await Server.consents.waiting(id)
  live balance_rows = await Server.balances.list(id)
  live own_total = @rows.first_where(it => is_own_id(@production, it.partner_id))?.total
  live own_balance = @balance_rows.first_where(it => is_own_id(@production, it.partner_id))?.balance
  live open = @additions.filter(it => it.stage is :open).sorted_by(it => it.proposal.deadline)
  live decided =
    @additions.reversed().filter(it => it.stage is not :open).sorted_by(it => Int(it.stage))

  if @waiting is not none { <ChangeNotice id={id}/> }
  <Totals
    rows={@rows}
    currency={@production.terms.currency}
    own_total={@own_total}
    own_balance={@own_balance}
  />
  <section>
    <header>
      <h2>"Open additions"</h2>
      if @production.is_manager {
        <a class="button primary" href="/productions/{id}/propose">
          <Icon name={icons.plus}/>"Propose an addition"
        </a>
      }
    </header>
    if @additions.is_empty() and @production.is_manager {
      <div class="empty">
        <p>"When the show needs more than the base budget covers, propose it here."</p>
        <a href="/productions/{id}/partners">"Invite the representatives"</a>
      </div>
    } else if @open.is_empty() {
      <p class="empty">"Nothing is waiting for an answer."</p>
    } else {
      <AdditionCards id={id} production={@production} additions={@open}/>
    }
  </section>
  <section>
    <h2>"Commitments"</h2>
    <CommitmentsTable production={@production} commitments={@rows}/>
  </section>
  if not @decided.is_empty() {
    <section>
      <h2>"Decided"</h2>
      <AdditionCards id={id} production={@production} additions={@decided}/>
    </section>
  }
}

view Totals(rows: List<Commitment>, currency: Currency, own_total: Int?, own_balance: Int?) {
  <dl class="stats">
    if own_total is some(cents) {
      <Total label="Your commitment" cents={cents} currency={currency} class="own-total"/>
    }
    if own_balance is some(cents) {
      <div class="own-balance">
        <dt>"Your balance"</dt><dd><OwingOrCredit cents={cents} currency={currency}/></dd>
      </div>
    }
    <Total label="Base budget" cents={rows.sum(row => row.base)} currency={currency}/>
    <Total label="Approved additions" cents={rows.sum(row => row.approved)} currency={currency}/>
    <Total label="Whole production" cents={rows.sum(row => row.total)} currency={currency}/>
  </dl>
}

view Total(label: Str, cents: Int, currency: Currency, ...div) {
  <div ...><dt>{label}</dt><dd>{amount(cents, currency)}</dd></div>
}
