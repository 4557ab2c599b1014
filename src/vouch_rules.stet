// What each rule about vouches asks of one change to one entry. `was` and `now` are as in
// entry_rules.stet.
import ./entry { Entry, time_to_take_back, Vouch }
import ./entry_rules { Actor }

// A vouch is made in person, by another founder, for an entry that was already there.
pub fn vouch_is_anothers(was: Entry?, now: Entry?, actor: Actor) -> Bool {
  second = now else return true
  if second.vouch is none or second.vouch == was?.vouch { return true }
  was is not none
    and second.vouch == Vouch { by: actor.id, at: actor.at }
    and actor.is_founder
    and actor.id != second.founder_id
}

pub fn change_loses_vouch(was: Entry?, now: Entry?) -> Bool {
  now?.vouch is none or now?.contribution == was?.contribution
}

// Points are only lost by their owner's hand, or by a vouch that's taken back in time.
pub fn vouch_stays(was: Entry?, now: Entry?, actor: Actor) -> Bool {
  first = was else return true
  vouch = first.vouch else return true
  now?.vouch == vouch
    or actor.id == first.founder_id
    or (actor.id == vouch.by and actor.at - vouch.at < time_to_take_back)
}
