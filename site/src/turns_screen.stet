// When each company performs the production.
import icons { Icon }
import locale
import time
import widgets/dialog
import ../../src/event { NamedTurn }
import ../../src/productions { ShownProduction }
import ../../src/turns
import ./company { CompanyName, place_of }
import ./figures { dates_of }
import ./layout { Field }
import ./production_layout { ProductionLayout }

view TurnsScreen(id: Text) at "/productions/{id}/turns" in ProductionLayout {
  live production = await Server.productions.one(id)
  live schedule = await Server.turns.list(id)

  <title>"Turns · {@production.terms.title}"</title>
  <hgroup>
    <h2>"Turns"</h2>
    <p>"There's one set of scenery and costumes, so the companies take turns with it."</p>
  </hgroup>
  if @schedule.is_empty() {
    <p class="empty">"No turns have been arranged yet."</p>
  } else {
    <Calendar production={@production} schedule={@schedule}/>
    <ul class="list turns">
      for named in @schedule key named.turn.first_day {
        <TurnRow id={id} production={@production} named={named}/>
      }
    </ul>
  }
  if @production.is_manager { <TurnForm id={id} production={@production}/> }
}

// The turns to scale, from the first day of the first to the last day of the last.
view Calendar(production: ShownProduction, schedule: List<NamedTurn>) {
  (some(first), some(last)) = (schedule.first(), schedule.last()) else return
  (start, end) = (first.turn.first_day, last.turn.last_day)
  day_width = 100.0 / F64(time.days_between(start, end) + 1)

  <div class="calendar" aria-hidden="true">
    <div class="days">
      for named in schedule key named.turn.first_day {
        <span
          class="company-{place_of(production, named.company)}"
          style.left="{(F64(time.days_between(start, named.turn.first_day)) * day_width).round_to(1)}%"
          style.width="{(F64(days_in(named)) * day_width).round_to(1)}%"
        >
          {named.company}
        </span>
      }
    </div>
    <small class="muted">{locale.date(start)}</small>
    <small class="muted">{locale.date(end)}</small>
  </div>
}

fn days_in(named: NamedTurn) -> Int {
  time.days_between(named.turn.first_day, named.turn.last_day) + 1
}

view TurnRow(id: Text, production: ShownProduction, named: NamedTurn) {
  live turn = named.turn

  <li>
    <div>
      <CompanyName production={production} name={named.company}/>
      if not @turn.venue.is_blank() { <small>{@turn.venue}</small> }
    </div>
    <span class="dates">"{dates_of(@turn)} · {days_in(named).with_noun("day", "days")}"</span>
    if production.is_manager {
      <button
        class="ghost icon"
        aria-label="Remove the turn from {locale.date(@turn.first_day)}"
        on.click={
          shown = copy @turn
          if await dialog.confirm(
            "Remove this turn?",
            detail: "{named.company}, {dates_of(shown)}",
            accept: "Remove it",
            is_destructive: true,
          ) {
            await Server.turns.remove(id, shown)
          }
        }
      >
        <Icon name={icons.x}/>
      </button>
    }
  </li>
}

view TurnForm(id: Text, production: ShownProduction) {
  <form
    class="card"
    on.submit={
      await Server.turns.add(id, form)
      form.reset()
    }
  >
    <h2>"Add a turn"</h2>
    <div class="columns">
      <label>
        "Company"
        <select name="partner_id">
          for partner in production.terms.partners {
            <option value={partner.id}>{partner.name}</option>
          }
        </select>
      </label>
      <Field label="Venue (optional)" name="venue"/>
      <Field label="First day" name="first_day" type="date" required/>
      <Field label="Last day" name="last_day" type="date" required/>
    </div>
    <button class="primary">"Add the turn"</button>
  </form>
}
