// The stored data, and the rules that every change to it has to follow.
import server/saved_state { Tx }
import server/store
import ./crops { Crop }

pub const steward_role = 1

pub type State { pub crops: store.Table<Text, Crop> = store.Table() }  // by name
pub State is store.Tables

pub const database = saved_state.Database<State>.new()

pub State is saved_state.Stored {
  keeps_members = true

  fn rules(before: State, after: State, edit tx: Tx) {
    State { crops } = after  // A new table won't compile until it's listed here.

    is_steward = tx.role >= steward_role
    only_steward = crops.all_changes(before.crops, (_, _, _) => is_steward)
    tx.guard_rule("only the steward defines crops", only_steward)

    tx.guard_rule(
      "there are at most 200 crops",
      crops.size() <= 200,
      message: "There are too many crops. Remove one first.",
    )
  }
}
