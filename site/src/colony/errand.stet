// What an ant is busy with.
import ../rules/sharing { Stance }

pub table Errand | stance: Stance | label: Str {
  mingling       | :sharing       | "Sharing with her neighbors"
  searching      | :begging       | "Out looking for syrup"
  approaching    | :begging       | "Following a scent"
  drinking       | :begging       | "Drinking"
  unloading      | :offering      | "Offering her load"
  fetching       | :begging       | "Begging for syrup to take home"
  returning      | :begging       | "On her way home"
  delivering     | :offering      | "Handing out syrup"
  filling_jar    | :offering      | "Taking the surplus to a jar"
  tapping_jar    | :begging       | "Going to beg from a jar"
  hanging        | :storing       | "Keeping the surplus"
}
