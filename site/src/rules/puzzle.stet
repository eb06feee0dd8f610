// A duet to play, and what the player is given to play it with.
import ./box { Kit }
import ./duet { Duet }

pub data Puzzle {
  id: Text,
  title: Text,
  story: Text,
  hints: List<Text>,
  duet: Duet,
  kit: Kit,
  // It takes this few holes to earn the star.
  fewest_holes: Int,
}
  // There are never enough holes to spell the duet out.
  where 0 < fewest_holes <= kit.holes < duet.first.size + duet.second.size
