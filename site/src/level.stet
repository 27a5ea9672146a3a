// The color that a load is drawn in. style.css has a class for each level.
import ./rules/study { Fullness, full }

pub type Level = idle | easy | busy | over

pub fn level_of(fullness: Fullness) -> Level {
  claim (result == :over) == (fullness > full) and (result == :idle) == (fullness == 0)

  if fullness > full { return :over }
  if fullness * 100 >= full * 80 { return :busy }
  if fullness > 0 { :easy } else { :idle }
}
