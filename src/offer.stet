// What a server tells the registrar about the front of its queue.

import ./receipt { Place, is_earlier }

pub type ServerId = Int where it >= 1

pub data Offer {
  applied: Size,       // how many of the registrar's orders the server had carried out
  ready: List<Place>,  // its first connected students, in order
  // The offer says nothing about this place or any later one. A student who is before it, and
  // isn't in `ready`, isn't connected. It's none if the offer covers the whole queue.
  cutoff: Place? = none,
}

// What an offer means, for a student whom its server holds. The server's claims and the ledger's
// both use this, so that one proves what the other relies on.
pub spec fn Offer.calls_absent(self, place: Place) -> Bool {
  not @ready.has(place) and (@cutoff is not some(cutoff) or is_earlier(place, cutoff))
}

// The latest offer of each server that the registrar counts on.
pub type Offers = Map<ServerId, Offer>
