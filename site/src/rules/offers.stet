// Decides which of its best chains a wire is offered.
import ./converter { Converter, total_cost }
import ./findings { State }
import ./search { Choice }

// Which of the two a button puts in: the cheapest chain, or the cheapest clean one.
pub type Goal = cheapest | clean

// A cheapest chain that's clean meets both goals, and is offered once, as the cheapest.
pub data Offer { key goal: Goal, chain: List<Converter>, is_clean: Bool }

// Each arm is a row of README.md's table of offers. `own` is the chain that the wire has.
pub fn offers_for(state: State, own: [Converter], choice: Choice) -> List<Offer> {
  match state {
    :mismatch(_) => all_offers(choice)
    :spoils(_) => if is_cheaper(choice.cheapest, own) {
      all_offers(choice)
    } else {
      clean_offer(choice)
    }
    :clean => all_offers(choice).filter(it => it.is_clean and is_cheaper(it.chain, own))
  }
}

fn all_offers(choice: Choice) -> List<Offer> {
  is_clean = choice.clean == choice.cheapest
  var offers: List<Offer> = [Offer { goal: :cheapest, chain: choice.cheapest, is_clean }]
  if not is_clean { offers += clean_offer(choice) }
  offers
}

fn clean_offer(choice: Choice) -> List<Offer> {
  [Offer { goal: :clean, chain: choice.clean else return [], is_clean: true }]
}

pub fn is_cheaper(chain: [Converter], other: [Converter]) -> Bool {
  total_cost(chain) < total_cost(other)
}
