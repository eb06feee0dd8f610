// What an address leads to, and what the address bar then shows.
import ./link { address_from_id, gift_from_named_address, gift_from_unnamed_address }
import ./progress { Progress }
import ./puzzle { Puzzle }
import ./repertoire { first_unpassed, puzzle_at }
import ./workshop

pub data Destination {
  // There's no puzzle in the workshop.
  puzzle: Puzzle?,
  shown_address: Text,
  // The address was meant to lead somewhere else, so the player should be told.
  is_link_broken: Bool = false,
}

pub fn destination_of(address: Str, progress: Progress) -> Destination {
  if address == workshop.id { return Destination { puzzle: none, shown_address: address } }
  if puzzle_at(address) is some(puzzle) { return Destination { puzzle, shown_address: address } }

  // The address bar might be copied into a chat, so it shows what the maker would copy today.
  if gift_from_unnamed_address(address) is some(gift) {
    return Destination { shown_address: address_from_id(gift.id, none), puzzle: gift }
  }

  if gift_from_named_address(address) is some(gift) {
    return Destination { puzzle: gift, shown_address: address }
  }

  // This address would lead to a different duet once that one is passed, so it isn't kept.
  next = first_unpassed(progress)
  Destination { shown_address: next.id, puzzle: next, is_link_broken: address != "" }
}
