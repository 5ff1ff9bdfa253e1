// The calls that nobody has accepted yet: the prospects who are on the line now, and the callbacks.
import server/store
import ./company { Company }
import ./outboxes { SessionId }
import ./refusal { Refusal }
import ./routing { Choice, Status }
import ./scoring { Answers }
import ./team { Name }

const max_live = 1_000
const max_saved = 1_000

pub type LeadId = distinct Int  // They count from 1, in the order that prospects called.

// What a prospect says on dialing in.
pub data Enquiry { company: Company, answers: Answers }

// In the order that CALL has them.
pub fn Enquiry.text(self) -> Text { "{@company.domain} {@answers.text()} {@company.name}" }

// `statuses` has the whole team, as it was when the offer was made.
pub data Offer { choice: Choice, made_at: Moment, statuses: Map<Name, Status> }

// Why an offer ended without being accepted.
pub type Ending =
  | passed
  | no_answer
  | unavailable  // The salesperson went away, signed out or went on leave.
  | rerouted     // Its account, owner or backup changed, or it was linked to another caller.
  | hung_up
  | discarded

pub data EndedOffer { made_at: Moment, ending: Ending }

pub data Call {
  session: SessionId?,  // A callback has none.
  enquiry: Enquiry,
  called_at: Moment,
  offer: Offer? = none,
  ended_offers: Map<Name, EndedOffer> = Map(),  // The latest for each salesperson.
  unsaved_endings: Map<Name, EndedOffer> = Map(),  // Later ones, for which the disk had no room.
  has_been_new: Bool = false,  // At some point since dialing in, it matched no account.
} where session is none or not is_offered_after_pass(offer, ended_offers)

fn is_offered_after_pass(open: Offer?, ended: Map<Name, EndedOffer>) -> Bool {
  open is some(offer) and ended.get(offer.choice.name)?.ending == some(:passed)
}

pub fn Call.is_callback(self) -> Bool { @session is none }

// A callback remembers the live call's passes only to explain them.
pub fn Call.was_passed_by(self, name: Name) -> Bool {
  not @is_callback() and @ended_offers.get(name)?.ending == some(:passed)
}

pub fn Call.all_ended_offers(self) -> Map<Name, EndedOffer> {
  var all = copy @ended_offers
  for name, ended in @unsaved_endings { all[name] = ended }
  all
}

// All of a call that outlasts a restart.
pub data SavedCall {
  enquiry: Enquiry,
  called_at: Moment,
  ended_offers: Map<Name, EndedOffer>,
  has_been_new: Bool,
}

spec fn SavedCall.is_copy_of(self, call: Call) -> Bool {
  @enquiry == call.enquiry
    and @called_at == call.called_at
    and identical(@ended_offers, call.ended_offers)
    and @has_been_new == call.has_been_new
}

fn Call.to_saved(self) -> SavedCall {
  SavedCall {
    enquiry: @enquiry,
    called_at: @called_at,
    ended_offers: @ended_offers,
    has_been_new: @has_been_new,
  }
}

fn SavedCall.to_callback(self) -> Call {
  Call {
    session: none,
    enquiry: @enquiry,
    called_at: @called_at,
    ended_offers: @ended_offers,
    has_been_new: @has_been_new,
  }
}

data CallIndexes { session: store.Index<SessionId> }

CallIndexes is store.Indexes<LeadId, Call> {
  fn add_keys(edit self, _id: LeadId, call: Call) {
    if call.session is some(session) { @session.add_unique(session) }
  }
}

pub type Calls {
  pub readonly waiting: store.Table<LeadId, Call, store.Unsaved, CallIndexes> = store.Table(),

  // A copy of each waiting call that has a contact. The other calls never reach the disk.
  pub readonly saved: store.Table<LeadId, SavedCall> = store.Table(),

  // A table and not a number, since a change to any other kind of field wakes every connection.
  counters: store.Table<Text, Int> = store.Table(),
}

pub Calls is store.Tables

pub fn Calls.new() -> Calls { Calls {} }

// Each saved call is in the line, and a restart would cost it only its connection, its offer and
// its unsaved endings.
pub spec fn Calls.copies_are_current(self) -> Bool {
  every id: LeadId {
    if @saved.row(id) is some(saved) { @waiting.row(id) is some(call) and saved.is_copy_of(call) }
  }
}

// The same calls are saved, and their copies have been kept up to date.
pub spec fn Calls.keeps_saved(self, was: Calls) -> Bool {
  (every id: LeadId { (@saved.row(id) is none) == (was.saved.row(id) is none) })
    and if was.copies_are_current() { @copies_are_current() }
}

// Puts a call in line, behind the other live ones.
pub fn Calls.add(edit self, take call: Call) {
  proved require call.offer is none  // Only dispatch.stet makes offers.

  if @waiting.all_by(it => it.session).count() >= max_live { fail Refusal.line_full }
  number = (@counters.get("last lead") else 0) + 1
  @counters.put("last lead", number)
  @waiting.insert(LeadId(number), call)
}

// From now on, the call stays in line even if the prospect doesn't.
pub fn Calls.save(edit self, id: LeadId) {
  if @saved.has(id) { return }
  if @saved.size() >= max_saved { fail Refusal.callbacks_full }
  @saved.insert(id, @call(id).to_saved())
}

// After a restart the line is empty, and each saved call comes back as a callback.
pub fn Calls.restore(edit self) {
  claim every id: LeadId { @is_restored(old self, id) }

  rows = @saved.all().to_list()
  for done, (id, saved) in rows {
    // The calls so far are back in line, and one that was never saved is left alone.
    invariant every i in 0..done { @is_restored(old self, rows[i].0) }
    invariant every other: LeadId {
      if @saved.row(other) is none { @is_restored(old self, other) }
    }

    @waiting.insert(id, saved.to_callback())
  }
}

spec fn Calls.is_restored(self, was: Calls, id: LeadId) -> Bool {
  if was.saved.row(id) is some(saved) {
    @waiting.row(id) is some(call) and call.session is none and saved.is_copy_of(call)
  } else {
    identical(@waiting.row(id), was.waiting.row(id))
  }
}

// Callbacks stand behind every live call.
pub fn Calls.in_line_order(self) -> List<(LeadId, Call)> {
  var line = @waiting.all().to_list()
  line.sort_by(((_, call)) => call.is_callback())
  line
}

pub fn Calls.of_session(self, session: SessionId) -> LeadId? {
  claim if result is some(id) { @waiting.row(id)?.session == some(session) }

  @waiting.all_with_key(it => it.session, session).keys().first()
}

pub fn Calls.offer_to(self, id: LeadId, name: Name) -> Offer {
  offer = @waiting.get(id)?.offer else fail Refusal.not_offered
  if offer.choice.name != name { fail Refusal.not_offered }
  offer
}

pub fn Calls.set_offer(edit self, id: LeadId, offer: Offer) {
  @waiting.put(id, Call { ..@call(id), offer })
}

pub fn Calls.note_new(edit self, id: LeadId) {
  @update(id, Call { ..@call(id), has_been_new: true })
}

// Returns who had the offer, if there was one. Without room this writes nothing to the disk, so
// after a restart it's as if the offer had still been open.
pub fn Calls.end_offer(edit self, id: LeadId, ending: Ending, has_room: Bool = true) -> Name? {
  var call = @call(id)
  offer = try call.offer.take()
  (name, ended) = (offer.choice.name, EndedOffer { made_at: offer.made_at, ending })
  if has_room {
    call.ended_offers[name] = ended
    _ = call.unsaved_endings.swap_remove(name)
    @update(id, call)
  } else {
    call.unsaved_endings[name] = ended
    @waiting.put(id, call)
  }

  name
}

fn Calls.update(edit self, id: LeadId, take call: Call) {
  if @saved.has(id) { @saved.put(id, call.to_saved()) }
  @waiting.put(id, call)
}

// Ends a live call that nobody accepted. If it has a contact, it becomes a callback.
pub fn Calls.disconnect(edit self, id: LeadId) {
  proved require @waiting.row(id)?.offer is none

  if @saved.has(id) {
    @waiting.put(id, Call { ..@call(id), session: none })
  } else {
    @waiting.remove(id)
  }
}

pub fn Calls.remove(edit self, id: LeadId) -> Call {
  call = @call(id)
  @waiting.remove(id)
  @saved.remove(id)
  call
}

pub fn Calls.call(self, id: LeadId) -> Call {
  @waiting.get(id) else panic("the call is in the line")
}
