// Who may do what to a plot or an account. Handlers don't test the caller themselves.
import error
import server/members { Member }
import server/saved_state { Tx }
import ./hillside { PlotNumber }
import ./plots { Chore, Plot }
import ./state { State, database, steward_role }

// Finds any member. A name is only a label here, even if it looks like an email address.
pub fn member_named(tx: Tx, name: Str) -> Member { error.found(tx.members.any_by_name(name)) }

// Removes any member but the last steward, with all that they hold. The check is in the same change
// as the removal, so two stewards can't each count on the other to stay.
pub fn remove_account(edit state: State, edit tx: Tx, id: Str, permission: members.Permission) {
  // No other module may remove an account, so none ever goes before what its member held.
  claim if succeeds { state.has_nothing_of(id) }

  was_steward = error.found(tx.members.get(id)).role >= steward_role

  // This comes first, so that a caller who lacks the permission is told that. A failure undoes it.
  members.remove_account(edit tx, id, permission, database)
  if was_steward and not tx.members.list().items.any(member => member.role >= steward_role) {
    fail error.conflict(
      "You're the last steward. To add another, restart the server with a STEWARD_NAME that nobody has used, and a STEWARD_PASSWORD.",
      code: "last_steward",
    )
  }

  if tx.members.get(id) is not none { panic("the account has been removed") }
  state.remove_member(id)
}

// Returns a plot that the caller owns.
pub fn own_plot(state: State, tx: Tx, number: PlotNumber) -> Plot {
  plot = error.found(state.plots.get(number))
  if plot.owner != tx.user_id {
    fail error.forbidden("Only the plot's owner may do that.", code: "not_your_plot")
  }

  plot
}

// Returns a plot on which the caller may do this chore. Any member may weed one that's nobody's.
pub fn plot_for_chore(state: State, tx: Tx, number: PlotNumber, chore: Chore) -> Plot {
  if chore is :weed and state.plots.get(number) is some(plot) and plot.owner is none { return plot }
  plot_to_tend(state, tx, number)
}

// Returns a plot that the caller owns or has on loan.
pub fn plot_to_tend(state: State, tx: Tx, number: PlotNumber) -> Plot {
  plot_tended_by(state, tx.user_id, number)
}

// The same for a read, which has no `tx`.
pub fn plot_tended_by(state: State, member: Str, number: PlotNumber) -> Plot {
  plot = error.found(state.plots.get(number))
  if not (plot.owner is some(owner) and state.may_tend(member, owner)) {
    fail error.forbidden("This plot isn't yours, or on loan to you.", code: "not_your_plot")
  }

  plot
}
