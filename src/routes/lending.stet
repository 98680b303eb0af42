// Lending the right to tend one's plot.
import error
import json { Json }
import server/http { Request, Response, SignedIn }
import server/members { Members }
import server/verbs { Verbs }
import /src/access
import /src/state { Loan, State, database }

pub fn add_routes(edit router: http.Router<Text>) {
  router.read("GET /loans", list)
  router.write("PUT /loans/:helper", lend)
  router.write("DELETE /loans/:helper", take_back)
}

pub data Lent is Json { helper: Text, last_day: Int }
pub data Borrowed is Json { plot: Int, owner: Text, last_day: Int }
pub data Loans is Json { lent: List<Lent>, borrowed: List<Borrowed> }

fn list(caller: SignedIn<Text>, request: Request) -> Loans {
  people = database.members()
  database.read(request, state => loans_for(state, people, caller.id))
}

// `people` may be from a moment before `state`, so a loan can name someone who isn't among them.
pub fn loans_for(state: State, people: Members, viewer: Str) -> Loans {
  lent = state.loans.all().under(viewer).to_list()
  borrowed = state.loans.all_with_key(it => it.helper, viewer).to_list()
  Loans {
    lent: lent.filter_map((((_, helper), loan)) => {
      if not loan.covers(state.day) { return none }
      Lent { helper: try people.get(helper)?.name, last_day: loan.last_day }
    }),
    borrowed: borrowed.filter_map((((owner, _), loan)) => {
      if not loan.covers(state.day) { return none }
      plot = try state.plot_owned_by(owner)
      Borrowed { plot, owner: try people.get(owner)?.name, last_day: loan.last_day }
    }),
  }
}

type LoanDays = Int where 1 <= it <= 365
data Terms is Json { days: LoanDays }  // counting today

// Replaces any earlier loan to the same helper.
fn lend(caller: SignedIn<Text>, request: Request, helper: Str, terms: Terms) -> Response {
  database.write(request, caller, (state, tx) => {
    if state.plot_owned_by(tx.user_id) is none {
      fail error.conflict("You have no plot to lend.", code: "no_plot")
    }

    member = access.member_named(tx, helper)
    error.check(member.id != tx.user_id, "You can't lend your plot to yourself.", code: "own_plot")
    last_day = state.day + terms.days - 1
    state.loans.put((tx.user_id, member.id), Loan { last_day })
    http.json_of(200, Lent { helper: member.name, last_day })
  })
}

fn take_back(caller: SignedIn<Text>, request: Request, helper: Str) -> Response {
  database.write(request, caller, (state, tx) => {
    key = (tx.user_id, access.member_named(tx, helper).id)
    _ = error.found(state.loans.get(key))
    state.loans.remove(key)
    http.empty(204)
  })
}
