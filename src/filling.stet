// Adding packs to a basket, the best value first.
part of basket

// A goal of 100% can need packs that add far less than that, so gains toward goals are scaled up.
const goal_urgency = 1000.0

fn Basket.offer_to_add(edit self, part: Size, stakes: Stakes, tariff: Tariff) -> Offer? {
  packs = @order.packs_that_fit(part, @stride(part))
  if packs == 0 { return none }
  gain = @gain_from(part, packs, stakes)
  if gain < least_gain { return none }
  Offer { part, packs, value: gain / F64(packs) / tariff.cost(@order.lines[part].supply.pack) }
}

// While an assembly is short of its need, the forecast understates what its subparts are worth, and
// can even show a loss from buying them. So their offers go stale when it's bought.
fn Basket.parts_undervalued_by(self, assembly: Size) -> List<Size> {
  if F64(@order.lines[assembly].stock()) >= @need(assembly).mean { return [] }
  inside = graph.reachable(
    [assembly],
    part => @forecast.demand.parts[part].waits.map(wait => wait.subpart),
  )
  inside.keys().filter(part => part != assembly)
}

// Adds the packs that are the best value. Returns false if none both fits and helps.
fn Basket.add_best(
  edit self,
  edit offers: Offers,
  stakes: Stakes,
  tariff: Tariff,
  except: Size?,
) -> Bool {
  claim has_same_terms(@order, old @order)

  loop {
    for part in offers.take_stale(@order.lines.size) {
      if part != except and @offer_to_add(part, stakes, tariff) is some(offer) { offers.put(offer) }
    }

    // Other purchases mostly make an offer worse, so only the best one needs to be valued again.
    part = offers.next_part() else return false
    offer = @offer_to_add(part, stakes, tariff) else continue
    leads = offers.would_lead(offer)
    offers.put(offer)
    if leads {
      for inner in @parts_undervalued_by(part) { offers.doubt(inner, once_in: @slowness(inner)) }
      @add(part, offer.packs)
      return true
    }
  }
}

// Adds packs, best value first, until none both fits and helps.
pub fn Basket.fill(edit self, stakes: Stakes, tariff: Tariff, except: Size? = none) {
  claim has_same_terms(@order, old @order)

  var offers = Offers()
  while @add_best(edit offers, stakes, tariff, except) {}
}

// How much each kind of machine counts toward the goals that are missed. Returns none if they're
// met.
fn Basket.goal_weights(edit self) -> List<F64>? {
  claim @order == old @order

  if @meets_goals() { return none }
  tracker = @tracker else panic("only goals can be missed")
  tracker.priorities().map(priority => priority * goal_urgency)
}

// Adds the packs that do most for the missed goals, until they're met. Returns false if it can't.
// `own_stakes` are for :each_machine.
pub fn Basket.fill_to_goals(
  edit self,
  own_stakes: Stakes,
  tariff: Tariff,
  except: Size? = none,
) -> Bool {
  claim has_same_terms(@order, old @order)

  var weights = @goal_weights() else return true
  var stakes = own_stakes.times(weights), offers = Offers()
  while @add_best(edit offers, stakes, tariff, except) {
    wanted = @goal_weights() else return true
    if wanted == weights { continue }

    // The offers so far can be kept only if they've all got worse.
    for machine, weight in wanted {
      if weight > weights[machine] { offers = Offers() }
    }

    stakes = own_stakes.times(wanted)
    weights = wanted
  }

  false
}

// Stakes can be blind to a part of the year that the goals turn out to need, so this goes on to
// buy for all of it.
pub fn Basket.reach_goals(edit self, own_stakes: Stakes, tariff: Tariff) -> Bool {
  claim has_same_terms(@order, old @order)

  @fill_to_goals(own_stakes, tariff)
    or @fill_to_goals(Stakes(@forecast, :each_machine, :always), tariff)
}
