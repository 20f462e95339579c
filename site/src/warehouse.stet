// A card for each supply, with its stock, its ration and its pack size.
import icons { Icon }
import locale
import ./desk
import ./outlook { packs_missing, packs_short }
import ./supplies { Supply }
import ./words

pub view Warehouse() {
  <section class="supply-cards" aria-label="Warehouse and rations">
    for supply in Supply.all { <SupplyCard supply={supply}/> }
  </section>
}

pub view SupplyName(supply: Supply) {
  <span class="supply-name {supply.name}">
    match supply {
      :maize => <Icon name={icons.wheat}/>
      :beans => <Icon name={icons.bean}/>
      :oil => <Icon name={icons.droplet}/>
      :soap => <Icon name={icons.bubbles}/>
    }
    {supply.label}
  </span>
}

view SupplyCard(supply: Supply) {
  live terms = desk.current.terms.at(supply)
  live sent = desk.shares.packs_sent(supply)
  live short = packs_short(desk.forecasts, supply)
  live missing = packs_missing(desk.forecasts, supply)

  <article class="card supply-card {supply.name}">
    <header>
      <h2><SupplyName supply={supply}/></h2>
      <div class="lacks">
        if @missing > 0 {
          <span class="badge danger">"{words.packs(@missing, supply)} missing"</span>
        }
        if @short > 0 {
          <span class="badge danger">"{words.packs(@short, supply)} short"</span>
        }
        if @missing == 0 and @short == 0 { <span class="badge success">"None short"</span> }
      </div>
    </header>
    if desk.current.has_cargo() {
      <p class="aboard"><b>{words.packs(desk.current.packs_aboard(supply), supply)}</b>" aboard"</p>
    }
    <p>
      <b>{words.packs(@sent, supply)}</b>
      " to send, {locale.number(@terms.warehouse - @sent)} left over"
    </p>
    <div class="terms">
      <label>
        "Warehouse"
        <span class="input">
          <input
            aria-label="{supply.label} in the warehouse"
            inputmode="numeric"
            value={@terms.warehouse}
            on.change={desk.change_keeping_shelters(
              sheet => sheet.terms.at(supply).warehouse = value
            )}
          />
          {supply.packs}
        </span>
      </label>
      <label>
        "Each {supply.pack}"
        <span class="input">
          <input
            aria-label="{supply.label} in each {supply.pack}"
            inputmode="decimal"
            value={@terms.pack}
            on.change={desk.change_keeping_shelters(sheet => sheet.terms.at(supply).pack = value)}
          />
          "kg"
        </span>
      </label>
      <label>
        "Daily ration"
        <span class="input">
          <input
            aria-label="{supply.label} daily ration"
            inputmode="decimal"
            value={@terms.ration}
            on.change={desk.change_keeping_shelters(sheet => sheet.terms.at(supply).ration = value)}
          />
          "g each"
        </span>
      </label>
    </div>
  </article>
}
