// What an ant is busy with.
import ../rules/sharing { Stance }

pub table Errand | stance: Stance | label: Str {
  mingling       | :sharing       | "Sharing with her neighbors"
  searching      | :begging       | "Out looking for syrup"
  approaching    | :begging       | "Following a scent"
  drinking       | :begging       | "Drinking"
  unloading      | :offering      | "Offering her load"
}
