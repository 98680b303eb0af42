// Who may do what to a plot or an account. Handlers don't test the caller themselves.
import error
import server/members { Member }
import server/saved_state { Tx }
import ./hillside { PlotNumber }
import ./plots { Plot }
import ./state { State, database, steward_role }

// Finds any member. A name is only a label here, even if it looks like an email address.
pub fn member_named(tx: Tx, name: Str) -> Member { error.found(tx.members.any_by_name(name)) }

// Removes any member but the last steward, with all that they hold. The check is in the same change
// as the removal, so two stewards can't each count on the other to stay.
pub fn remove_account(edit state: State, edit tx: Tx, id: Str, permission: members.Permission) {
  // No other module may remove an account, so none ever goes before what its member held.
  claim if succeeds { state.has_nothing_of(id) }

  was_steward = error.found(tx.members.get(id)).role >= steward_role

  // This comes first, so that a caller who lacks the permission is told that. A failure undoes it.
  members.remove_account(edit tx, id, permission, database)
  if was_steward and not tx.members.list().items.any(member => member.role >= steward_role) {
    fail error.conflict(
      "You're the last steward. To add another, restart the server with a STEWARD_NAME that nobody has used, and a STEWARD_PASSWORD.",
      code: "last_steward",
    )
  }

  if tx.members.get(id) is not none { panic("the account has been removed") }
  state.remove_member(id)
}

// What a route needs its caller to be allowed to do with a plot. Each includes those after it.
pub type Right = own | tend | weed

// Returns a plot on which `member` has this right. In a change, pass `tx.user_id`.
pub fn plot_for(state: State, member: Str, number: PlotNumber, right: Right) -> Plot {
  plot = error.found(state.plots.get(number))
  if has_right(state, member, plot, right) { return plot }
  fail match right {
    :own => error.forbidden("Only the plot's owner may do that.", code: "not_your_plot")
    :tend | :weed =>
      error.forbidden("This plot isn't yours, or on loan to you.", code: "not_your_plot")
  }
}

fn has_right(state: State, member: Str, plot: Plot, right: Right) -> Bool {
  owner = plot.owner else return right is :weed  // Any member may weed a plot that's nobody's.
  match right {
    :own => member == owner
    :tend | :weed => state.may_tend(member, owner)
  }
}
