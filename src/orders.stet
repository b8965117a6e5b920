// What the page shows of orders.
import fields
import server/backend { User }
import ../share/rolls { Limits, Meters, Roll, total_meters }
import ./access
import ./access { Action, Found }
import ./account
import ./companies
import ./order { Fabric, Happening, Stage }
import ./state { State }

pub data Summary {
  number: Text,
  customer: Text,
  fabric: Fabric,
  stage: Stage,
  roll_count: Int,
  meters: Meters,
  updated: Moment,
}

pub Summary is fields.Fields

pub data HistoryLine { who: Text, at: Moment, what: Happening }

pub data ShownOrder {
  number: Text,
  customer: Text,
  fabric: Fabric,
  limits: Limits,
  rolls: List<Roll>,
  stage: Stage,
  complaint: Text?,
  allowed: List<Action>,
  history: List<HistoryLine>,
}

export query list(user: User, db: State) -> List<Summary> {
  access.visible_orders(db, access.viewer(db, user)).map(found => summarize(db, found))
}

fn summarize(db: State, found: Found) -> Summary {
  Found { number, company_id, order: saved } = found
  latest = saved.history.last() else panic("an order's history begins when it's entered")
  Summary {
    number,
    customer: companies.name_of(db, company_id),
    fabric: saved.fabric,
    stage: saved.stage(),
    roll_count: saved.rolls.size,
    meters: total_meters(saved.rolls),
    updated: latest.stamp.at,
  }
}

export query one(user: User, db: State, number: Text) -> ShownOrder {
  asker = access.viewer(db, user)
  Found { company_id, order: saved, .. } = access.find_order(db, asker, number)
  ShownOrder {
    number,
    customer: companies.name_of(db, company_id),
    fabric: saved.fabric,
    limits: saved.limits,
    rolls: saved.rolls,
    stage: saved.stage(),
    complaint: saved.complaint,
    allowed: access.allowed_actions(asker),
    history: saved.history.map(event => HistoryLine {
      who: account.name_of(db, event.stamp.by),
      at: event.stamp.at,
      what: event.what,
    }),
  }
}
