// The reasons that there may be no plan.

pub type PlanError =
  | bad_height(height: Int)
  | no_such_entry(entry: Int, size: Int)
  | bad_sizes(old_size: Int, new_size: Int)

PlanError is Shown {
  fn text(self) -> Text {
    match self {
      :bad_height(height) => "a tile's height has to be from 1 to 62, and not {height}"
      :no_such_entry(entry, size) => "a tree of size {size} has no entry {entry}"
      :bad_sizes(old_size, new_size) => "a tree can't grow from size {old_size} to {new_size}"
    }
  }
}
