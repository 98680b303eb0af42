// Who may do what to a plot. Handlers don't test the caller themselves.
import error
import server/members { Member }
import server/saved_state { Tx }
import ./hillside { PlotNumber }
import ./plots { Plot }
import ./state { State }

// Finds any member. A name is only a label here, even if it looks like an email address.
pub fn member_named(tx: Tx, name: Str) -> Member { error.found(tx.members.any_by_name(name)) }

// Returns a plot that the caller owns.
pub fn own_plot(state: State, tx: Tx, number: PlotNumber) -> Plot {
  plot = error.found(state.plots.get(number))
  if plot.owner != tx.user_id {
    fail error.forbidden("Only the plot's owner may do that.", code: "not_your_plot")
  }

  plot
}

// Returns a plot that the caller owns or has on loan.
pub fn plot_to_tend(state: State, tx: Tx, number: PlotNumber) -> Plot {
  plot = error.found(state.plots.get(number))
  if not (plot.owner is some(owner) and state.may_tend(tx.user_id, owner)) {
    fail error.forbidden("This plot isn't yours, or on loan to you.", code: "not_your_plot")
  }

  plot
}
