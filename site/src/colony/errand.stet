// What an ant is busy with.
import ../rules/sharing { Stance }

// An ant who's offering looks for a beggar, and a beggar for someone who's offering. After
// `ticks_choosy` of that, she turns to any nestmate.
pub table Errand | stance: Stance | ticks_choosy: Int | label: Str {
  mingling       | :sharing       | 0                 | "Sharing with her neighbors"
  searching      | :begging       | 0                 | "Out looking for syrup"
  approaching    | :begging       | 0                 | "Following a scent"
  drinking       | :begging       | 0                 | "Drinking"
  unloading      | :offering      | 40                | "Offering her load"
  fetching       | :begging       | 75                | "Begging for syrup to take home"
  returning      | :begging       | 75                | "On her way home"
  delivering     | :offering      | 0                 | "Handing out syrup"
  passing_on     | :offering      | 0                 | "Offering her leftovers in a hall"
  crossing_over  | :offering      | 0                 | "Trying the other hall with her leftovers"
  bringing_back  | :offering      | 0                 | "Taking the surplus home"
  filling_jar    | :offering      | 0                 | "Taking the surplus to a jar"
  tapping_jar    | :begging       | 0                 | "Going to beg from a jar"
  hanging        | :storing       | 0                 | "Keeping the surplus"
  waiting        | :begging       | 0                 | "Waiting to be fed"
}
