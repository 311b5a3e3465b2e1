// What a server tells the registrar about the front of its queue.

import ./receipt { Place }

pub type ServerId = Int where it >= 1

pub data Offer {
  applied: Size,       // how many of the registrar's orders the server had carried out
  ready: List<Place>,  // its first connected students, in order
  // The offer says nothing about this place or any later one. A student who is before it, and
  // isn't in `ready`, isn't connected. It's none if the offer covers the whole queue.
  cutoff: Place? = none,
}

// The latest offer of each server that the registrar counts on.
pub type Offers = Map<ServerId, Offer>
