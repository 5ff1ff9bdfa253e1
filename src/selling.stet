// The commands that a salesperson gives from their desk.
import ./accounts { Account }
import ./calls { LeadId }
import ./chats { Chat }
import ./contacts
import ./desks
import ./leads { Assignment, Lead }
import ./listings { Listing }
import ./managing
import ./protocol { SalesCommand }
import ./refusal { Refusal }
import ./state { State }
import ./team { Name }

pub fn run(edit state: State, name: Name, command: SalesCommand, now: Moment) {
  match command {
    :set_ready(is_ready) => desks.set_ready(edit state, name, is_ready)
    :accept(id) => accept(edit state, name, id, now)
    :pass(id) => {
      _ = state.calls.offer_to(id, name)
      if state.calls.call(id).is_callback() { fail Refusal.cannot_pass }
      _ = state.calls.end_offer(id, :passed)
    }
    :say(id, text) => chats.say_to_prospect(edit state, name, id, text)
    :end(id) => chats.end(edit state, name, id)
  }
}

fn accept(edit state: State, taker: Name, id: LeadId, now: Moment) {
  // Only whoever has the offer can accept it.
  claim if succeeds {
    old state.calls.waiting.row(id)?.offer?.choice.name == some(taker)
  }

  // The lead records exactly what was charged for it: its score, against those who were working.
  claim if succeeds {
    state.leads.rows.row(id) is some(saved)
      and saved.taker == taker
      and if saved.charge is some(charge) {
        charge.points == saved.enquiry.answers.score()
          and state.team.has_moved(old state.team, taker, charge.points, charge.colleagues)
          and every name: Name {
            charge.colleagues.has(name) == (old state.team).is_working(name)
          }
      } else {
        state.team.has_moved(old state.team, taker, 0, [])
      }
  }

  // It takes that caller out of the line, and touches no other.
  claim every other: LeadId {
    state.calls.waiting.row(other) is none
      or identical(state.calls.waiting.row(other), (old state).calls.waiting.row(other))
  }

  // It can't be offered again, even after a restart.
  claim if succeeds {
    state.calls.waiting.row(id) is none and state.calls.saved.row(id) is none
  }

  // A live call becomes a chat with the taker, and a callback doesn't.
  claim if succeeds {
    if (old state).calls.waiting.row(id)?.session is some(prospect) {
      state.chats.rows.row(id) == some(Chat { prospect, salesperson: taker })
        and state.chats.rows.differs_only_at((old state).chats.rows, id)
    } else {
      identical(state.chats, (old state).chats)
    }
  }

  claim if succeeds and contacts.no_lead_is_lost(old state) { contacts.no_lead_is_lost(state) }
  claim managing.decisions_stand(state, old state)

  offer = state.calls.offer_to(id, taker)
  call = state.calls.remove(id)
  enquiry = call.enquiry
  lead = if offer.choice.account() is some(found) {
    Lead { enquiry, account: found.account, taker, charge: none }
  } else {
    listing = Listing(enquiry.company)
    account = state.accounts.add(Account { listing, owner: taker, tenure: :won })
    Lead { enquiry, account, taker, charge: state.team.charge(taker, enquiry.answers.score()) }
  }

  state.leads.add(id, lead, Assignment {
    called_at: call.called_at,
    score: enquiry.answers.score(),
    estimate: enquiry.answers.estimate(),
    ended_offers: call.all_ended_offers(),
    offer,
    accepted_at: now,
    mark: state.marks.mark_on(enquiry.company),
    is_callback: call.is_callback(),
  })

  if call.session is some(prospect) {
    chats.begin(edit state, id, Chat { prospect, salesperson: taker })
  } else {
    state.callbacks.assign(id, taker)
  }
}
