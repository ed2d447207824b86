// Who holds what, and what the engraver has been put through.
import ./annals { Annals }
import ./members { Member }
import ./rulings { Ruling }

pub data Engraving { member: Member, is_struck: Bool, has_asterisk: Bool }

// Nothing comes off brass, so a plate keeps every name that was ever put on it.
pub fn plate(annals: Annals, dispute: Size) -> List<Engraving> {
  annals.rulings.filter(ruling => ruling.dispute == dispute).map(ruling => Engraving {
    member: annals.winner(ruling),
    is_struck: not ruling.is_in_force,
    has_asterisk: not ruling.distinguished.is_empty(),
  })
}

pub fn names_struck(rulings: [Ruling]) -> Int { rulings.count(ruling => not ruling.is_in_force) }

pub fn prizes(annals: Annals, member: Member) -> List<Text> {
  won = annals.rulings.filter(ruling => ruling.is_in_force and annals.winner(ruling) == member)
  won.sorted_by(ruling => ruling.dispute).map(ruling => annals.disputes[ruling.dispute].prize)
}

// By custom, whatever helped a bowl to count is soldered on to the trophy.
// These are the disputes that did so.
pub fn ornaments(rulings: [Ruling]) -> List<Size> {
  counted = rulings.filter(ruling => ruling.is_in_force and ruling.precedent.verdict == :counts)
  counted.map(ruling => ruling.dispute)
}
