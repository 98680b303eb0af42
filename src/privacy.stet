// Proves that what's in a diary or a basket doesn't change what others read. Nothing calls this.
import error
import server/members { Members }
import ./diary { Entry }
import ./hillside { PlotNumber }
import ./routes/catalog
import ./routes/days
import ./routes/diaries
import ./routes/garden
import ./routes/harvest
import ./routes/lending
import ./routes/standing
import ./state { State }

// The GET routes, with their inputs. Add a case for each new one.
pub type Get =
  | crops
  | day
  | garden
  | map
  | plot(PlotNumber)
  | loans
  | orders(PlotNumber)
  | diary_entry(id: Text)
  | diary(diaries.Wanted)
  | basket

type Reply =
  | crops(catalog.Catalog)
  | day(days.Today)
  | garden(garden.GardenView)
  | map(Text)
  | plot(garden.PlotView)
  | loans(lending.Loans)
  | orders(standing.OrdersView)
  | diary_entry(diaries.EntryView)
  | diary(diaries.DiaryPage)
  | basket(harvest.Basket)
  | refused(error.Error)

fn reply_to(state: State, people: Members, viewer: Str, get: Get) -> Reply {
  match get {
    :crops => :crops(catalog.catalog(state))
    :day => :day(days.today(state))
    :garden => :garden(garden.garden_for(state, people, viewer))
    :map => :map(garden.draw_map(state, people))
    :plot(number) => :plot(garden.find_plot(state, people, viewer, number))
    :loans => :loans(lending.loans_for(state, people, viewer))
    :orders(number) => :orders(standing.orders_for(state, people, viewer, number))
    :diary_entry(id) => :diary_entry(diaries.entry_for(state, people, viewer, id))
    :diary(wanted) => :diary(diaries.page_for(state, people, viewer, wanted))
    :basket => :basket(harvest.basket_for(state, viewer))
  }
}

fn outcome_of(state: State, people: Members, viewer: Str, get: Get) -> Reply {
  reply_to(state, people, viewer, get) catch refusal { :refused(refusal) }
}

// Adding, changing or erasing an entry in someone else's diary changes no reply or refusal. A proof
// can't compare two walks over a changed table, so `diaries.page_for` has its own claim instead.
pub fn diary_is_hidden(
  edit state: State,
  people: Members,
  viewer: Str,
  get: Get,
  key: (Text, Text),
  entry: Entry?,
) -> ProofOnly<Bool> fails nothing {
  claim result

  if key.0 == viewer or get is :diary(_) { return proof_only(true) }
  before = outcome_of(state, people, viewer, get)
  if entry is some(row) { state.diaries.put(key, row) } else { state.diaries.remove(key) }
  after = outcome_of(state, people, viewer, get)
  proof_only(identical(before, after))
}

// The same for an amount in someone else's basket, where `harvest.basket_for` has its own claim.
pub fn basket_is_hidden(
  edit state: State,
  people: Members,
  viewer: Str,
  get: Get,
  key: (Text, Text),
  amount: Size?,
) -> ProofOnly<Bool> fails nothing {
  claim result

  if key.0 == viewer or get is :basket { return proof_only(true) }
  before = outcome_of(state, people, viewer, get)
  if amount is some(row) { state.baskets.put(key, row) } else { state.baskets.remove(key) }
  after = outcome_of(state, people, viewer, get)
  proof_only(identical(before, after))
}
