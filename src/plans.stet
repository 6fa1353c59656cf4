// The plans that a business sells.
import json { Json }
import ./ledger { Days }

// No period can be longer than the calendar, which has 10,000 years.
pub type Months = Int where 1 <= it <= 120_000

// Grace is shorter than any month, so a renewal that pays for it always has days to add.
pub type GraceDays = Int where 0 <= it <= 27

pub data Plan is Json {
  id: Text,
  features: List<Text>,
  months: Months = 1,  // how long a paid period lasts
  trial_days: Days? = none,
  grace_days: GraceDays = 0,  // how long after it's due a failed renewal may be paid
}

pub type Catalog { pub readonly plans: Map<Text, Plan> }
  claim every id, plan in @plans { plan.id == id }

pub data RepeatedPlan { id: Text }

RepeatedPlan is Shown {
  fn text(self) -> LogLine { "two plans have the id {@id}" }
}

pub fn Catalog.new(plans: [Plan]) -> Catalog fails RepeatedPlan {
  var by_id = Map<Text, Plan>()
  for plan in plans {
    if by_id.has(plan.id) { fail RepeatedPlan { id: plan.id } }
    by_id[plan.id] = plan
  }

  Catalog { plans: by_id }
}

pub data UnknownPlan { id: Text }

internal fn Catalog.find(self, id: Str) -> read Plan { @plans.get(id) else fail UnknownPlan { id } }

// Reads a JSON list of plans. An unknown field is refused, since a misspelled `months` would
// silently turn a yearly plan into a monthly one.
pub fn parse(source: [u8]) -> Catalog { Catalog.new(json.decode_strict<List<Plan>>(source)) }
