// Who may do what to a plot. Handlers don't test the caller themselves.
import error
import server/saved_state { Tx }
import ./hillside { PlotNumber }
import ./plots { Plot }
import ./state { State }

// Returns a plot that the caller owns.
pub fn own_plot(state: State, tx: Tx, number: PlotNumber) -> Plot {
  plot = error.found(state.plots.get(number))
  if plot.owner != tx.user_id {
    fail error.forbidden("Only the plot's owner may do that.", code: "not_your_plot")
  }

  plot
}
