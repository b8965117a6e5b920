// What the page shows of orders.
import fields
import server/backend { User }
import ../share/matching { Band }
import ../share/measurements { Measurements }
import ../share/rolls { Limits, Meters, Roll, total_meters }
import ./access { Action, Found }
import ./account
import ./companies
import ./order { Event, Fabric, Figures, Finding, Happening, Offer, Order, OrderId, Place, Stage }
import ./state { State }

pub data Summary {
  number: Text,
  customer: Text,
  fabric: Fabric,
  stage: Stage,
  roll_count: Int,
  meters: Meters,
  to_redye: Meters?,  // There's none without an offer.
  updated: Moment,
}

pub data HistoryLine { who: Text, address: Text?, at: Moment, what: Happening }

pub fn HistoryLine.new(db: State, event: Event) -> HistoryLine {
  Event { stamp, what, address } = event
  HistoryLine { who: account.name_of(db, stamp.by), address, at: stamp.at, what }
}

// An order as it stood when someone saw it. The page sends this with each decision, which is
// refused if anything has happened since.
pub data Version { id: OrderId, events: Int, updated: Moment }

pub fn Version.new(number: Str, saved: Order) -> Version {
  Version { id: saved.id(number), events: saved.history.size, updated: saved.updated() }
}

// A roll that the accepted offer takes back. Its length, its shade and its count are the latest.
pub data ReturnedRoll {
  key label: Text,
  delivered: Meters,
  meters: Meters,
  shade: Int?,
  times_measured: Int,
  place: Place,
  finding: Finding?,  // There's none unless it's at the dye house.
}

pub ReturnedRoll is fields.Fields

pub data Returns {
  rolls: List<ReturnedRoll>,
  target: Band,
  passing_range: Band,
  proposal: List<Roll>,
  figures: Figures?,
}

fn Returns.new(saved: Order) -> Returns {
  passing_range = saved.passing_range()
  rolls = saved.agreed_returns().map(roll => {
    (latest, place) = (saved.latest(roll), saved.place_of(roll))
    ReturnedRoll {
      label: roll.label,
      delivered: roll.meters,
      meters: latest.meters,
      shade: latest.shade,
      times_measured: latest.times_measured,
      place,
      finding: if place is :at_dye_house { saved.finding(roll, passing_range) } else { none },
    }
  })

  Returns {
    rolls,
    target: saved.target(),
    passing_range,
    proposal: saved.proposed_shipment(),
    figures: saved.figures(),
  }
}

pub data ShownOrder {
  id: OrderId,
  number: Text,
  version: Version,
  customer: Text,
  fabric: Fabric,
  limits: Limits,
  rolls: List<Roll>,
  measurements: Measurements,
  stage: Stage,
  complaint: Text?,
  offer: Offer?,
  offers_made: Int,
  is_accepted: Bool,
  checked_in: List<Text>,
  returns: Returns?,  // There's none until an offer is accepted.
  allowed: List<Action>,
  history: List<HistoryLine>,
  changed_terms: List<HistoryLine>,
}

export query list(user: User, db: State) -> List<Summary> {
  access.visible_orders(db, access.viewer(db, user)).map(found => summarize(db, found))
}

fn summarize(db: State, found: Found) -> Summary {
  Found { number, company_id, order: saved } = found
  Summary {
    number,
    customer: companies.name_of(db, company_id),
    fabric: saved.fabric,
    stage: saved.stage(),
    roll_count: saved.rolls.size,
    meters: total_meters(saved.rolls),
    to_redye: saved.to_redye(),
    updated: saved.updated(),
  }
}

export query one(user: User, db: State, number: Text) -> ShownOrder {
  asker = access.viewer(db, user)
  Found { company_id, order: saved, .. } = access.find_order(db, asker, number)
  ShownOrder {
    id: saved.id(number),
    number,
    version: Version(number, saved),
    customer: companies.name_of(db, company_id),
    fabric: saved.fabric,
    limits: saved.limits,
    rolls: saved.rolls,
    measurements: saved.measurements(),
    stage: saved.stage(),
    complaint: saved.complaint,
    offer: saved.offer,
    offers_made: saved.offers_made,
    is_accepted: saved.is_accepted(),
    checked_in: saved.checked_in,
    returns: if saved.is_accepted() { Returns(saved) } else { none },
    allowed: access.allowed_actions(asker),
    history: saved.history.map(event => HistoryLine(db, event)),
    changed_terms: saved.changed_terms().map(event => HistoryLine(db, event)),
  }
}
